// A half-written statement outlasts its painter's session, but not a sign-out or another's sign-in.
import test_tabs { BrowserTab, becomes_true, open_tab, wait }
import server/scenarios { checkpoint }
import ./account { end_sessions, join_by_form, mailed_code, sign_in_by_form, sign_out, signed_in }
import ./main { play }
import ./photos { choose_photo }
import ./studio { Class }
import ./tabs { fill_in, is_on_device, ticked }

const text = "It's the porch light."

fn signed_in_tab(name: Str, address: Str) -> BrowserTab {
  tab = open_tab(address)
  sign_in_by_form(tab, name, "a-password")
  tab
}

fn expect_kept(tab: BrowserTab) {
  expect tab.value("Your statement") == text and ticked(tab) == ["airy", "bold"]
}

fn expect_gone_for_good(tab: BrowserTab) {
  sign_in_by_form(tab, "ben", "a-password")
  tab.visit("/open")
  expect tab.value("Your statement") == "" and not is_on_device(tab, text)
}

test "it's in either form after the password is changed on another device"
    with scenarios, test_tabs {
  play(() => {
    id = Class().id
    tab = signed_in_tab("ben", each("/open", "/crits/{id}/hang"))
    fill_in(tab, "Porch", text, ["airy", "bold"])
    signed_in("ben").send(Server.account.change_password("a-password", "another-password"))
    tab.reload()
    expect not tab.screen().contains(text)
    sign_in_by_form(tab, "ben", "another-password")
    expect_kept(tab)
  })
}

test "it's in the form, with its photo, after its painter signs in again without a reload"
    with scenarios, test_tabs {
  play(() => {
    _ = Class()
    tab = signed_in_tab("cat", "/open")
    fill_in(tab, "Sink", text, ["heavy", "lonely", "still"])
    choose_photo(tab)
    signed_in("cat").send(Server.account.change_password("a-password", "another-password"))
    expect becomes_true(1m, () => tab.is_visible("Your session has ended."))
    sign_in_by_form(tab, "cat", "another-password")
    expect tab.value("Your statement") == text and ticked(tab) == ["heavy", "lonely", "still"]
    expect tab.is_visible("Remove the photo")
  })
}

test "it's in the form after a sign-in has reached its 30 days" with scenarios, test_tabs {
  play(() => {
    _ = Class()
    signed_in_tab("ben", "/").close()
    wait(708h)
    before = open_tab("/open")
    fill_in(before, "Porch", text, ["airy", "bold"])
    before.close()
    wait(24h)
    after = signed_in_tab("ben", "/")
    after.click("Open a thread")
    expect_kept(after)
  })
}

test "it's in the form after a seal was refused because the session had ended"
    with scenarios, test_tabs {
  play(() => {
    _ = Class()
    tab = signed_in_tab("ben", "/open")
    fill_in(tab, "Porch", text, ["airy", "bold", "raw"])
    tab.click("Seal and fall silent")
    tab.set_network(:late_request(1s))
    tab.click("Seal without a photo")
    end_sessions("ben")
    wait(5s)
    tab.reload()
    sign_in_by_form(tab, "ben", "a-password")
    expect tab.value("Your statement") == text and ticked(tab) == ["airy", "bold", "raw"]
  })
}

test "it's in the form after a forgotten password is reset on the same device"
    with scenarios, test_tabs {
  play(() => {
    _ = Class()
    tab = signed_in_tab("ben", "/open")
    fill_in(tab, "Porch", text, ["airy", "bold"])
    if each(true, false) { end_sessions("ben") }
    reset_password(tab, "ben")
    sign_in_by_form(tab, "ben", "a-password")
    tab.click("Open a thread")
    expect_kept(tab)
  })
}

fn reset_password(tab: BrowserTab, name: Str) {
  tab.visit("/forgot-password")
  tab.type("Email", "{name}@example.com")
  since = checkpoint()
  tab.click("Send a link")
  tab.visit("/reset#{mailed_code(name, since)}")
  tab.type("Password", "a-password")
  tab.click("Set password")
  tab.click("Sign in with it")
}

test "it's erased when someone else signs in or joins, with or without a reload"
    with scenarios, test_tabs {
  play(() => {
    _ = Class()
    tab = signed_in_tab("ben", "/open")
    fill_in(tab, "Porch", text, ["airy", "bold"])
    expect is_on_device(tab, text)
    end_sessions("ben")
    if each(true, false) { tab.reload() } else { wait(1m) }
    if each(true, false) {
      sign_in_by_form(tab, "ann", "a-password")
      expect tab.value("Your statement") == ""
    } else {
      join_by_form(tab, "zoe")
      expect tab.is_visible("You're at the studio door")
    }

    expect not is_on_device(tab, text) and not tab.screen().contains(text)
    sign_out(tab)
    expect_gone_for_good(tab)
  })
}

test "it's erased when its painter signs out, from any tab and even offline"
    with scenarios, test_tabs {
  play(() => {
    _ = Class()
    tab = signed_in_tab("ben", "/open")
    fill_in(tab, "Porch", text, ["airy", "bold"])
    leaving = if each(true, false) { open_tab("/") } else { copy tab }
    if each(true, false) { leaving.set_network(:offline) }
    sign_out(leaving)
    leaving.set_network(:ok)
    wait(5s)
    tab.reload()
    expect not is_on_device(tab, text)
    expect_gone_for_good(tab)
  })
}

test "it's erased when someone who resets their own password signs its painter out"
    with scenarios, test_tabs {
  play(() => {
    _ = Class()
    tab = signed_in_tab("ben", "/open")
    fill_in(tab, "Porch", text, ["airy", "bold"])
    reset_password(tab, "ann")
    expect not is_on_device(tab, text)
    expect_gone_for_good(tab)
  })
}
