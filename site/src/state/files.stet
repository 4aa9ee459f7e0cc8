// Starting another questionnaire, and keeping one as a text file.
import browser
import widgets/dialog
import widgets/toasts
import ./sample
import ./script
import ../text/draft { Draft }
import ../text/line { is_name_letter }
import ../text/example

pub action start_from(text: Text) {
  skip if running

  await replace_after_asking(text)
}

pub action open_file(file: File) {
  queue if running

  text = await Files.read_text(file) else {
    toasts.show("That isn’t a plain text file, so it wasn’t opened.", kind: :error)
    return
  }

  // A textarea would change these line endings, and its caret would then be counted wrongly.
  without_bom = text.strip_prefix("\u{feff}") else text
  await replace_after_asking(without_bom.replace("\r\n", "\n").replace("\r", "\n"))
}

pub fn download() { Files.download(File([script.text], file_name(script.text))) }

// The browser keeps only one questionnaire, and Undo doesn't outlast the page.
fn replace_after_asking(text: Str) {
  is_own_work = not script.text.is_blank()
    and not [example.water_and_nets, example.starter, text].has(script.text)
  detail = "This browser keeps one at a time. To keep this one too, download its text first."
  if is_own_work
      and not await dialog.confirm(
        "Replace your questionnaire?",
        detail: detail,
        accept: "Replace",
      ) {
    return
  }

  script.replace_text(text)
  sample.clear()
}

fn file_name(text: Str) -> Text {
  var name = ""
  for letter in (Draft(text).title else "").lower_ascii().chars {
    name.push_char(if is_name_letter(letter) { letter } else { ' ' })
  }

  if name.is_blank() { "questionnaire.txt" } else { "{name.words().list().join("-")}.txt" }
}
