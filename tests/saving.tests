// The ways in which programs save a document.

import logbook { Operation }

// A simple one never copies a file, or writes into one.
pub table Editor       | keeps_backup: Bool | is_simple: Bool {
  in_place             | false              | true
  temporary            | false              | true
  recreating           | false              | true
  overwriting          | false              | false
  overwriting_a_copy   | false              | false
  backup               | true               | true
  copied_backup        | true               | false
  backup_and_temporary | true               | true
  numbered_backups     | true               | true
}

// Returns the operations by which an editor saves the document "menu". For numbered backups, there
// has to be a "menu.1" already.
pub fn saving(editor: Editor, text: [u8]) -> List<Operation> {
  match editor {
    :in_place => [:save("menu", text)]
    :temporary => [:save("tmp", text), :rename("tmp", "menu")]
    :recreating => [:remove("menu"), :save("menu", text)]
    :overwriting => [:write("menu", 0, text), :resize("menu", text.size)]
    :overwriting_a_copy => [
      :copy("menu", "tmp"),
      :resize("tmp", text.size),
      :write("tmp", 0, text),
      :rename("tmp", "menu"),
    ]
    :backup => [:rename("menu", "menu.bak"), :save("menu", text)]
    :copied_backup => [:copy("menu", "menu.bak"), :save("menu", text)]
    :backup_and_temporary => [:save("tmp", text), :rename("menu", "menu.1"), :rename("tmp", "menu")]
    :numbered_backups => [
      :rename("menu.1", "menu.2"),
      :rename("menu", "menu.1"),
      :save("menu", text),
    ]
  }
}
