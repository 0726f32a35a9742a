// Divides an office's supply list into purchase orders, for the lowest delivered total.
import ./views/board { Board }
import ./views/summary { Summary }

view Page() {
  <div class="page">
    <header class="bar">
      <h1><img src="/icon.svg" alt=""/>"Purchase Orders by Supplier"</h1>
    </header>
    <main class="stack">
      <Summary/>
      <Board/>
    </main>
  </div>
}
