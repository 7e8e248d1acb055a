// Every text of up to `size` characters, each of which is a 7, a comma or a space.
fn texts_up_to(size: Int) -> List<Text> {
  if size == 0 { return [""] }
  var texts: List<Text> = [""]
  for shorter in texts_up_to(size - 1) {
    for last in ["7", ",", " "] { texts.push(shorter + last) }
  }

  texts
}

test "a text is read as a step only if it's how that step is written" {
  for text in texts_up_to(9) {
    written = text.trim().replace(" ", ",")
    number = written.replace(",", "").to_int()
    is_well_written =
      number is some(step) and (written == "{step}" or written == step.with_commas())
    expect (text, read_step(text)) == (text, if is_well_written { number } else { none })
  }
}

type Step = Int where 1 <= it <= 1_000_000_000_000

test "any step can be typed plainly, with commas or with spaces" (step: Step) {
  for text in ["{step}", step.with_commas(), step.with_commas().replace(",", " ")] {
    expect read_step(text) == step and read_step(" {text} ") == step
    expect read_step("+{text}") == step and read_step("-{text}") is none
  }
}
