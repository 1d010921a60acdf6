// What's been entered on a screen and not yet saved.
import test_tabs { BrowserTab, css }
import server/scenarios
import ./forms { Form }
import ./lab { stocked_lab }
import ./main { play }

with scenarios, test_tabs

fn fill_in(tab: BrowserTab, form: Form) {
  tab.type(form.field, "Half done")
  if form.choice is some(choice) { tab.click(choice) }
}

fn entries(tab: BrowserTab, form: Form) -> (Text, List<Text>) {
  (
    tab.value(form.field),
    tab.texts(css(":checked + .step, [aria-pressed=true], .permanence label:has(:checked)")),
  )
}

test "every form keeps what was typed and chosen, through a reload or a link and Back" {
  (form, is_reload) = (each(Form.all), each(true, false))
  play(() => {
    tab = form.open(stocked_lab())
    fill_in(tab, form)
    entered = entries(tab, form)
    if is_reload {
      tab.reload()
    } else {
      tab.click("Mods")
      tab.back()
    }

    expect entries(tab, form) == entered
  })
}

test "every form starts afresh after Cancel" {
  form = each(Form.all)
  play(() => {
    tab = form.open(stocked_lab())
    at_first = entries(tab, form)
    fill_in(tab, form)
    tab.click("Cancel")
    tab.back()
    expect entries(tab, form) == at_first
  })
}
