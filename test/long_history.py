#!/usr/bin/env python3
# Closes routine cases through the page, in Chromium, and times it. The dialog grows with both the
# history and the list, so this tries each. slow/at_the_limit.py has both at their largest.
import contextlib, tempfile, time
import chromium, used_up
from built_server import PORT, promptly, running


# Marta is the whole team, and every case has just Used up. This gives her tab, with the dialog open.
@contextlib.contextmanager
def dialog_for(decisions, cases):
    print(f"{cases} routine cases under {decisions} decisions")
    with tempfile.TemporaryDirectory() as folder, running(f"{folder}/data") as marta:
        history = used_up.History(marta, title="Oil")
        history.approve_many(decisions)
        history.add_routine_cases(cases, decisions)
        with chromium.Tab(f"http://127.0.0.1:{PORT}/", marta.cookie) as tab:
            tab.wait_for("button", f"Close routine cases ({cases})")
            time.sleep(2)  # for the page's script to take over
            with promptly("opening the dialog"):
                tab.click("button", f"Close routine cases ({cases})")
                tab.wait_for(".routine label", f"#{decisions + cases} Oil")
            yield marta, tab


def confirm(tab, cases):
    with promptly("confirming"):
        tab.click("button", "Close the ticked cases")
        tab.wait_for("dialog h2", f"Closed {cases} of {cases} cases")


def close_fifty():
    with dialog_for(decisions=1000, cases=50) as (marta, tab):
        first = ".routine > li:first-child"
        assert tab.texts(f"{first} button") == ["#1000", "#999", "#998", "#997", "#996", "995 more"]
        with promptly("comparing with the oldest"):
            tab.click(f"{first} button", "995 more")
            tab.click(f"{first} button", "#1")
            tab.wait_for(f"{first} .earlier a", "#1 Oil")
        confirm(tab, 50)
        assert len(marta.call("cases/one", number=1050)["findings"]["governing"]) == 1049


def close_all(decisions, cases):
    with dialog_for(decisions, cases) as (marta, tab):
        confirm(tab, cases)
        assert marta.call("docket/open_cases") == []


if __name__ == "__main__":
    chromium.skip_if_missing()
    close_all(decisions=300, cases=100)
    close_all(decisions=1, cases=300)
    close_fifty()
