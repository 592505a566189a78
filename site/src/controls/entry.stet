// Turning down what's typed in a field.
import widgets/toasts

// A field holds a plain number and calls this, since one whose type has a range only says "This
// isn't valid."
pub fn refuse(field: Str, refusal: Str) { toasts.show("{field}: {refusal}", kind: :warning) }
