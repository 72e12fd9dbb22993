#!/usr/bin/env python3
# Checks README.md's limit on a confirmation of routine cases, through the page. The gate doesn't
# run this, so after `stet build`, run
#     PROGRAM=tmp/main PORT=8099 slow/at_the_limit.py
import pathlib, sys, time

sys.path.append(str(pathlib.Path(__file__).parent.parent / "test"))
from built_server import promptly
from long_history import close_all, confirm, dialog_for

close_all(decisions=1000, cases=300)

# One that's too large is refused whole, and goes through once she has unticked some.
with dialog_for(decisions=1000, cases=450) as (marta, tab):
    with promptly("being refused"):
        tab.click("button", "Close the ticked cases")
        tab.wait_for("dialog h2", "Closed 0 of 450 cases")
    assert set(tab.texts(".verdicts p")) == {"Too many cases were ticked. Untick some, and try again."}
    assert len(marta.call("docket/open_cases")) == 450

    time.sleep(1)  # or the page takes this click for the second half of the last
    tab.click("button", "Done")
    time.sleep(1)
    for number in range(1301, 1451):
        tab.click(".routine label", f"#{number} Oil")
    confirm(tab, 300)
