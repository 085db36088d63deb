// A note in the margin, with its heading run into the first line.
pub view Note(heading: Str, children: view(), ...div) {
  <div class="note" ...>
    <h3>{heading}</h3>
    " "
    <p>children()</p>
  </div>
}
