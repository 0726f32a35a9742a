// The frame of a screen that prints orders, whether or not they've been sent.

// The children are the sheets of paper, and the controls beside them aren't printed.
pub view PrintLayout(controls: view(), children: view()) {
  <div class="print-screen">
    <aside class="stack">controls()</aside>
    <div tabindex="-1">children()</div>
  </div>
}
