// The pencil and the trash can beside a size, a district or a group.
import icons { Icon }
import widgets/dialog

// `verb` is what the pencil does, such as "Rename".
pub view RowButtons(name: Str, verb: Str, on.change, on.remove) {
  <div class="row-buttons">
    <IconButton icon={icons.pencil} label="{verb} {name}" on.click={on.change()}/>
    <IconButton icon={icons.trash} label="Remove {name}" on.click={await on.remove()}/>
  </div>
}

// The caller asks, and not the button, so that it can keep hold of what the warning said.
pub fn confirm_removal(name: Str, warning: Str) -> Bool {
  await dialog.confirm("Remove {name}?", detail: warning, accept: "Remove", is_destructive: true)
}

view IconButton(icon: icons.Drawing, label: Str, ...button) {
  <button type="button" class="ghost icon small" aria-label={label} title={label} ...>
    <Icon name={icon}/>
  </button>
}
