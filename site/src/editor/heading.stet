// The shop's title.
import ../rules/design { longest_title }
import ./editing

fn first_characters(text: Str) -> Text {
  var start = ""
  for character in text.chars {
    if start.char_count() == longest_title { break }
    start.push_char(character)
  }

  start
}

pub view Heading() {
  // This is what's in the field while it isn't the title, because it's blank.
  var blank: Text? = none

  fn type_in(text: Str) {
    start = first_characters(text)
    @blank = if start.is_blank() { start } else { none }
    editing.type_title(start)
  }

  <label>
    <span class="sr-only">"Title"</span>
    <input
      value={@blank else editing.design.title}
      aria-invalid={@blank is not none}
      on.input={type_in(value)}
      on.blur={
        @blank = none
        editing.stop_typing()
      }
    />
  </label>
  <small class="muted" class.danger={@blank is not none}>
    "A title has 1 to {longest_title} characters."
  </small>
  if editing.is_unsaved {
    <p class="alert warning" role="alert">
      "This browser couldn’t save your edits, so they’ll last only until you leave the page."
    </p>
  }
}
