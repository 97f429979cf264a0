// Says why a program is out of use.

pub view OutageNote(reason: Str) {
  <span class="outage"><span class="badge danger">"Out of use"</span> " {reason}"</span>
}
