#!/usr/bin/env python3
# Checks README.md's limit on a confirmation of routine cases, through the page. The gate doesn't
# run this, so after `stet build`, run
#     PROGRAM=tmp/main PORT=8099 slow/at_the_limit.py
import pathlib, sys

sys.path.append(str(pathlib.Path(__file__).parent.parent / "test"))
from long_history import close_all

close_all(decisions=1000, cases=300)
