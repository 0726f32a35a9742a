// Takes rows from a spreadsheet, whether they're pasted or in a CSV file.
import uploads
import widgets/toasts
import ../desk
import ../rules/download { headings }
import ../rules/importing { Column, Skipped }
import ../screens
import ./form_dialog { FormDialog, FormFooter }

const sample = """
  Item,Unit,Needed,Supplier,Case size,Case price,Code
  Copy paper,reams,24,Alder Office,5,27.45,AO-4867
  Copy paper,reams,24,Bulk Depot,10,46.90,BD5969
  """

pub view ImportDialog(on.close) {
  var rows = ""
  var problem: Text? = none

  action open(file: File) {
    restart if running

    if await Files.read_text(file) is some(text) {
      (@rows, @problem) = (text, none)
    } else {
      @problem = "That file couldn't be read. Save it as “CSV UTF-8”, or paste its cells here."
    }
  }

  fn save() {
    text = copy @rows
    suppliers_before = desk.catalog.suppliers.size
    skipped = desk.change(sheet => importing.import_into(edit sheet, text)) catch bad {
      @problem = "Nothing was imported. Row {bad.row}: {bad.problem}"
      return
    }

    if not skipped.columns.is_empty() { show_skipped(describe(skipped.columns)) }
    if skipped.code_row is some(row) {
      show_skipped("codes with no supplier. The first is on row {row}.")
    }

    if desk.catalog.suppliers.size > suppliers_before {
      toasts.show(
        "Imported. Now give each new supplier its minimum and delivery charge.",
        duration: 10s,
      )
      screens.show(:suppliers)
    } else {
      if skipped == Skipped {} { toasts.show("Imported.", kind: :success) }
      screens.show(:list)
    }

    on.close()
  }

  <FormDialog title="Import from a spreadsheet" is_filled={@rows != ""} on.close={on.close()}>
    <form on.submit={save()}>
      <p class="muted">
        "Begin with headings as below, and give each supplier's price a row. Items are matched by name, "
        "so just the Item and Needed columns will do for new quantities."
      </p>
      <uploads.DropZone class="stack" on.files={for file in value { open(file) }}>
        <textarea aria-label="Rows" autofocus placeholder={sample} value={edit @rows}></textarea>
        <div>
          <uploads.FileButton
            accept=".csv,.tsv,.txt"
            multiple={false}
            on.files={for file in value { open(file) }}
          >
            "Choose a CSV file"
          </uploads.FileButton>
        </div>
      </uploads.DropZone>
      <FormFooter problem={@problem} accept="Import" on.close={on.close()}/>
    </form>
  </FormDialog>
}

// This notice stays until it's closed, since the orders may be wrong without what was skipped.
fn show_skipped(what: Str) {
  toasts.show("Imported, but skipped {what}", kind: :warning, duration: 0s)
}

fn describe(columns: [Column]) -> Text {
  names = columns.map(column => match column {
    :headed(heading) => "column “{heading}”"
    :numbered(number) => "column {number}"
  })

  "{names.join(", ")}. The headings that this page knows are {headings.join(", ")}."
}
