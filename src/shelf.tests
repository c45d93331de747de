import test_tabs
import server/scenarios { anonymous }
import ./account { joined }
import ./main { play }

with scenarios

test "a new shop's shelf is empty, and a visitor can't see it" with test_tabs {
  play(() => {
    expect joined("amina").open_tab("/").is_visible("Nothing is on the shelf yet.")
    expect anonymous().send(Server.shelf.list()) fails e and e.kind is :signed_out
  })
}
