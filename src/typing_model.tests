// Plays generated steps in one browser, beside a plain model of which form holds each half-written
// statement. None may be lost, be left in a second form, or be offered again once it has gone.
import test_tabs { BrowserTab, css }
import server/scenarios
import ./account { end_sessions, sign_in_by_form, sign_out }
import ./main { play }
import ./studio { Class, meant, roll_of, setting_up }
import ./tabs { fill_in, is_on_device }

type Form = open | night | dawn
type Link = night | dawn
type Ending = session_ends | signs_out | other_signs_in

type Step =
  | type_in(Form)
  | follow(Link)
  | seal(Form)
  | take_up_other(Form)
  | discard(Form)
  | reload
  | sign_in_after(Ending)

type Steps = List<Step> where it.size <= 10

table Link.title(self) -> Str {
  :night => "Night"
  :dawn  => "Dawn"
}

table Link.form(self) -> Form {
  :night => :night
  :dawn  => :dawn
}

data Model {
  addresses: List<Text>,              // by Form
  typed: List<Text> = [],             // every statement so far
  unsealed: Map<Text, Form> = Map(),  // by statement
}

// Returns the statement that's in the form, or none if it has gone because they've hung there.
fn Model.go_to(self, tab: BrowserTab, form: Form) -> Text? {
  if tab.address() != @addresses[Int(form)] { tab.visit(@addresses[Int(form)]) }
  if tab.is_visible("You can't hang a painting in this crit now.") { return none }
  tab.value("Your statement")
}

fn Model.play(edit self, tab: BrowserTab, step: Step) {
  match step {
    :type_in(form) => {
      shown = @go_to(tab, form) else return
      statement = "Statement {@typed.size}."
      fill_in(tab, "Lamp", statement, meant.filter(word => not tab.is_checked(word)))
      _ = @unsealed.swap_remove(shown)
      @unsealed[statement] = form
      @typed.push(statement)
    }
    :follow(link) => {
      shown = @go_to(tab, :open) else panic("that form is always there")
      if not tab.texts(css(".can-hang a")).has("Hang it in {link.title()}") { return }
      tab.click("Hang it in {link.title()}")
      if shown.is_empty() { return }
      expect tab.value("Your statement") == shown
      @unsealed[shown] = link.form()
    }
    :seal(form) => {
      shown = @go_to(tab, form) else return
      if shown.is_empty() { return }
      tab.click("Seal and fall silent")
      tab.click("Seal without a photo")
      expect tab.is_visible("You're keeping silent")
      _ = @unsealed.swap_remove(shown)
    }
    :take_up_other(form) => {
      _ = @go_to(tab, form) else return
      if tab.texts(css("button")).count(it => it == "Continue here") == 1 {
        tab.click("Continue here")
      }
    }
    :discard(form) => {
      shown = @go_to(tab, form) else return
      if shown.is_empty() or tab.texts(css("button")).count(it => it == "Discard") != 1 { return }
      if @unsealed.count((_, it) => it == form) > 1 { return }
      tab.click("Discard")
      if tab.is_visible("Discard them all") { tab.click("Discard them all") }
      _ = @unsealed.swap_remove(shown)
    }
    :reload => tab.reload()
    :sign_in_after(ending) => {
      @end_session(tab, ending)
      sign_in_by_form(tab, "ann", "a-password")
    }
  }
}

fn Model.end_session(edit self, tab: BrowserTab, ending: Ending) {
  if ending is :signs_out {
    sign_out(tab)
  } else {
    end_sessions("ann")
    tab.reload()
  }

  expect not tab.screen().contains("Statement ")
  if ending is :session_ends { return }

  @unsealed.clear()
  if ending is :other_signs_in { sign_in_by_form(tab, "ben", "a-password") }
  expect not is_on_device(tab, "Statement ") and not tab.screen().contains("Statement ")
  if ending is :other_signs_in { sign_out(tab) }
}

test "a statement is in the form that it was typed in or brought to, until it's sealed or erased" (
  steps: Steps,
  session_ends: Bool,
) with scenarios, test_tabs {
  set_time_limit(10m)
  play(() => {
    Class { tess, ann, id, .. } = Class()
    dawn = tess.send(setting_up("Dawn", roll_of(tess, ["ann", "ben"])))
    var model = Model { addresses: ["/open", "/crits/{id}/hang", "/crits/{dawn}/hang"] }
    tab = ann.open_tab("/open")
    for step in [Step.type_in(:open)] + steps { model.play(tab, step) }
    if session_ends { model.play(tab, :sign_in_after(:session_ends)) }

    for form in Form.all {
      _ = model.go_to(tab, form)
      screen = tab.screen()
      expect model.typed.filter(it => screen.contains(it))
        == model.typed.filter(it => model.unsealed.get(it) == form)
    }

    for statement in model.typed {
      expect is_on_device(tab, statement) == model.unsealed.has(statement)
    }
  })
}
