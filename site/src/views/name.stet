// A name on one line. Paths differ at their ends, so one that doesn't fit loses its beginning.

// `after` is the rest of a phrase that begins with the name.
pub view Name(name: Str, after: Str = "") {
  <span class="keeps-end" title={name}><bdi dir="ltr">"{name}{after}"</bdi></span>
}
