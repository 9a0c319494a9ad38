// Fields that say what they take when they refuse an entry. The type of a field's value does the
// reading and the refusing, but outside a form, Stet says no more than "This isn't valid."
import notices { Notices }
import widgets/toasts
import ../rules/piece { max_name_length }
import ./text_field { TextField }

// A notice tells which field it's about only by starting with its label.
var takes_by_label = Map<Text, Text>()

// If it `is_bare`, its label isn't drawn.
pub view Entry(
  label: Str,
  takes: Str,
  is_optional: Bool = false,
  is_bare: Bool = false,
  ...TextField,
) {
  <Labeled label={if is_bare { none } else { label }}>
    <TextField
      aria-label={label}
      on.focus={@takes_by_label[label] = takes}
      on.change={
        // Stet puts the old value back in a field that's left blank, with no notice.
        if value.is_blank() and not is_optional { toasts.show("{label}: {takes}") }
      }
      ...
    />
  </Labeled>
}

view Labeled(label: Str?, children: view()) {
  if label is some(text) { <label>{text}children()</label> } else { children() }
}

pub view NameEntry(label: Str, ...Entry) {
  <label class="whole">
    {label}
    <Entry label={label} takes="Enter 1 to {max_name_length} characters." is_bare .../>
  </label>
}

// A notice that this doesn't draw is shown in the usual way.
pub view Refusals() {
  <Notices class="refusals">
    view show(notice) {
      for label, takes in @takes_by_label {
        if notice.kind == :invalid and notice.text.starts_with("{label}: ") {
          <span>"{notice.text.replace(" This isn't valid.", "")} {takes}"</span>
          <notices.Buttons notice={notice}/>
        }
      }
    }
  </Notices>
}
