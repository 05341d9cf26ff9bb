// The fields in which a room is set or reworded. Each says what's wrong with it, beside it.
import ./limits { longest_plea, longest_title }
import ./typing { is_too_long }

pub view TitleField(edit text: Text, shows_faults: Bool) {
  live is_refused = shows_faults and is_too_long(@text, longest_title)

  <Field
    label="Title"
    hint="Optional, up to {longest_title} characters"
    text={edit @text}
    fault={if @is_refused { "A title can have up to {longest_title} characters." } else { none }}
  />
}

pub view PleaField(label: Str, edit text: Text, shows_faults: Bool) {
  live is_refused = shows_faults and is_too_long(@text, longest_plea)

  <Field
    label={label}
    hint="Optional: what he's thinking"
    text={edit @text}
    fault={if @is_refused { "A plea can have up to {longest_plea} characters." } else { none }}
  />
}

pub view Field(label: Str, hint: Str, edit text: Text, fault: Text?) {
  <label>
    {label}
    <input
      dir="auto"
      autocomplete="off"
      aria-label={label}
      aria-description={fault}
      aria-invalid={fault is not none}
      placeholder={hint}
      value={edit @text}
    />
    if fault is some(reason) { <small class="fault">{reason}</small> }
  </label>
}
