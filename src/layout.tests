// Names stay within their space. These measure the page, so they run in Chromium.
import calls { Edit }
import test_tabs { css }
import server/scenarios
import ./account { joined }
import ./main { play }
import ./team { manager_with_factors, open_case, used_up }

test "an author's long name doesn't run under a button or leave the window"
    with scenarios, test_tabs {
  width = each(1280, 390)
  play(() => {
    (marta, ana) = (manager_with_factors(), joined("ana"))
    _ = ana.send(Server.account.rename(Edit.of("ana", "W".repeat(100))))
    tab = marta.open_tab("/cases/{open_case(ana, "Oil", [used_up])}")
    tab.resize(width, 800)
    expect not tab.overflows_horizontally(css("html, hgroup"))
    expect not tab.bounding_box(css("hgroup")).overlaps(tab.bounding_box("Close the vote"))
  })
}
