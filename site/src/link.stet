// The page's address: the link that it was opened by, and the notice if that names no sheet.
import router
import url
import widgets/toasts
import ./level { SheetName }
import ./opening

// How many characters of a link that names no sheet are quoted.
const longest_quote = 40

// What the link that opened the page asked for. It's forgotten once another sheet is chosen.
var linked = sheet_in(router.url)

pub live sheet = SheetName.parse(@linked)

pub fn forget() { @linked = "" }

// What an address gives as its sheet, even if it has capitals in the word "sheet".
fn sheet_in(address: Str) -> Text {
  query = address.cut('#').0.cut('?').1 else ""
  url.parse_query(query).first_where(it => it.name.equals_no_case_ascii("sheet"))?.value else ""
}

// This kind of toast goes when its task is stopped.
task report_bad_link {
  run while not @linked.is_empty() and @sheet is none

  quote = @linked.first_chars(longest_quote)
    + (if @linked.char_count() > longest_quote { "…" } else { "" })
  notice = "There's no sheet called “{quote}”, so this is {opening.name.title()}."
  _ = await toasts.show_with_button(notice, "OK", kind: :warning, duration: 0s)
}

// The address always names the sheet that's on show, so that it can be passed on.
task update_address {
  restart on opening.name

  router.replace("?sheet={opening.name.code()}")
}
