import test_tabs { BrowserTab, open_tab }
import server/scenarios {
  Checkpoint, Reply, TestClient, anonymous, as_user, becomes_true, checkpoint, kill, last_as_reply,
  start,
}
import ./helpers { joined, mailed_code, post_join, sign_in_by_form, signed_in }
import ./main { play }

test "signing in takes the right password, which its owner can change" with scenarios, test_tabs {
  play(() => {
    (_, tab) = (joined("ann"), open_tab("/"))
    sign_in_by_form(tab, "ann", "a-wrong-one")
    expect tab.is_visible("Those details don't match an account.")
    sign_in_by_form(tab, "ann", "a-password")
    tab.visit("/account")
    tab.type("Current password", "a-password")
    tab.type("New password", "another-password")
    tab.click("Change password")
    expect tab.is_visible("Your password has been changed.")
  })
}

test "nobody joins without the code that was mailed to their address" with scenarios {
  play(() => {
    since = checkpoint()
    _ = post_join("ann", none)
    expect post_join("bo", mailed_code("ann", since)).contains("That code is wrong")
    expect anonymous().send(Server.account.sign_in("bo@example.com", "a-password")) fails _
  })
}

test "everyone has their own switch for mail, which begins on and outlasts a restart"
    with scenarios, test_tabs {
  play(() => {
    people = [joined("ann"), signed_in("admin")]
    (at, switch) = (each(0, 1), "Mail me about requests")
    tab = people[at].open_tab("/account")
    expect tab.is_checked(switch)
    tab.click(switch)
    kill()
    start([])
    tab.reload()
    expect not tab.is_checked(switch) and people[1 - at].send(Server.account.wants_mail())
    tab.click(switch)
    expect tab.is_checked(switch) and people[at].send(Server.account.wants_mail())
  })
}
