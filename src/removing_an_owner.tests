// What disabling or demoting an owner does to the invitations that haven't been accepted.
import tasks
import test_tabs
import server/scenarios { TestClient, kill, start, wait }
import ./account { joined, signed_in }
import ./main { play }
import ./people { account_id_of, invited, link_works, send_invitation }
import ./roles { Role }

with scenarios

// Such as "Ali: owner".
fn everyone(staff: TestClient) -> List<Text> {
  staff.send(Server.people.list()).map(it => Text("{it.name}: {it.role.name}"))
}

test "removing an owner ends every staff invitation for good, whoever sent it" with test_tabs {
  play(() => {
    (me, (kim, _)) = (signed_in("owner"), invited("Kim", :owner))
    (ali, chebet) = (send_invitation(kim, "Ali", :owner), send_invitation(kim, "Chebet", :customer))
    baraka = send_invitation(me, "Baraka", :shopkeeper)
    (removing, restoring) = each(
      ("Disable kim@example.com", "Enable kim@example.com"),
      ("Make kim@example.com shopkeeper", "Make kim@example.com owner"),
      ("Make kim@example.com customer", "Make kim@example.com owner"),
    )

    tab = me.open_tab("/people")
    tab.click(removing)
    expect not tab.screen().contains("Ali") and not tab.screen().contains("Baraka")
    expect not link_works(ali) and not link_works(baraka)
    kill()
    start([])
    expect not link_works(ali) and not link_works(baraka)
    tab.reload()
    tab.click(restoring)
    expect not link_works(ali) and not link_works(baraka) and link_works(chebet)

    afresh = send_invitation(me, "Baraka", :shopkeeper)
    expect not link_works(baraka) and link_works(afresh)
    expect everyone(signed_in("Baraka"))
      == ["Owner: owner", "Kim: owner", "Chebet: customer", "Baraka: shopkeeper"]
  })
}

test "a customer's invitation that was made an owner's is withdrawn too" with test_tabs {
  play(() => {
    (me, (kim, kim_id)) = (signed_in("owner"), invited("Kim", :owner))
    ali = send_invitation(kim, "Ali", :customer)
    kim.open_tab("/people").click("Make ali@example.com owner")
    me.send(Server.people.set_disabled(kim_id, true))
    expect not link_works(ali)
  })
}

test "People warns an owner of it, and not a shopkeeper" with test_tabs {
  play(() => {
    warning = "Disabling or demoting an owner withdraws all staff invitations."
    expect signed_in("owner").open_tab("/people").is_visible(warning)
    expect not invited("Juma", :shopkeeper).0.open_tab("/people").is_visible(warning)
  })
}

test "nothing is withdrawn by a refused change, or by one to anyone but an owner who has accepted" {
  play(() => {
    (me, (_, kim_id)) = (signed_in("owner"), invited("Kim", :owner))
    ((juma, juma_id), _) = (invited("Juma", :shopkeeper), joined("Amina"))
    (baraka, dalia) =
      (send_invitation(me, "Baraka", :shopkeeper), send_invitation(me, "Dalia", :owner))
    expect juma.send(Server.people.set_disabled(kim_id, true)) fails e and e.kind is :forbidden
    me.send(Server.people.set_role(account_id_of(me, "Dalia"), :shopkeeper))
    me.send(Server.people.set_disabled(juma_id, true))
    me.send(Server.people.set_disabled(account_id_of(me, "Amina"), true))
    expect link_works(baraka) and link_works(dalia)
    expect everyone(me)[4..] == ["Baraka: shopkeeper", "Dalia: shopkeeper"]
  })
}

test "an invitation that's sent or raised as its sender is removed is refused or withdrawn" {
  play(() => {
    (me, (kim, kim_id)) = (signed_in("owner"), invited("Kim", :owner))
    _ = send_invitation(kim, "Chebet", :customer)
    calls = [
      Server.people.invite("Ali", "ali@example.com", :owner),
      each(Server.people.set_disabled(kim_id, true), Server.people.set_role(kim_id, :shopkeeper)),
      Server.people.set_role(account_id_of(me, "Chebet"), :owner),
    ]

    simulate(only: [], () => {
      statuses =
        tasks.map_index(3, i => (if i == 1 { me } else { kim }).post_call(calls[i]).status())
      expect statuses[1] == 200
      expect me.send(Server.people.list()).all(it => it.role is :customer or not it.is_invited)
    })
  })
}

test "the removal and the withdrawing are saved together, even if the server or its disk fails" {
  play(() => {
    (me, (kim, kim_id)) = (signed_in("owner"), invited("Kim", :owner))
    ali = send_invitation(kim, "Ali", :owner)
    _ = simulate(() => me.post_call(Server.people.set_disabled(kim_id, true)))
    expect me.send(Server.people.list()).any(it => it.is_disabled) == not link_works(ali)
  })
}

type Change = disable | enable | make(Role)

test "of every change to every kind of account, just an owner's removal ends staff invitations" {
  set_time_limit(120s)
  play(() => {
    me = signed_in("owner")
    (role, has_accepted, is_disabled) = (each(Role.all), each(true, false), each(false, true))
    link = send_invitation(me, "Kim", role)
    if has_accepted { expect link_works(link) }
    kim = account_id_of(me, "Kim")
    me.send(Server.people.set_disabled(kim, is_disabled))

    staff_links = [send_invitation(me, "Ali", :owner), send_invitation(me, "Baraka", :shopkeeper)]
    customer_link = send_invitation(me, "Chebet", :customer)
    _ = send_invitation(me, "Dalia", :owner)
    me.send(Server.people.set_disabled(account_id_of(me, "Dalia"), true))

    change = each(Change.disable, :enable, :make(:customer), :make(:shopkeeper), :make(:owner))
    me.send(match change {
      :disable => Server.people.set_disabled(kim, true)
      :enable => Server.people.set_disabled(kim, false)
      :make(new_role) => Server.people.set_role(kim, new_role)
    })

    is_removal = role is :owner and has_accepted and change is not :enable | :make(:owner)
    expect me.send(Server.people.list())[1..].map(it => it.name.text())
      == if is_removal { ["Kim", "Chebet"] } else { ["Kim", "Ali", "Baraka", "Chebet", "Dalia"] }
    expect staff_links.all(code => link_works(code) != is_removal) and link_works(customer_link)
  })
}
