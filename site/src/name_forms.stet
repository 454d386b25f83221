// Forms for districts and groups, which have only a name.
import calls { Edit }
import editing { Draft }
import icons { Icon }
import ../../src/districts { Name }
import ./layout { Field, FormButtons, FormDialog }

pub view NewNameForm(label: Str, button: Str, on.add: Name) {
  fn add(name: Name) { await on.add(name) }

  <form
    class="row"
    on.submit={
      await add(form)
      form.reset()
    }
  >
    <div>
      <input name="name" aria-label={label} placeholder={label} autocomplete="off" required/>
    </div>
    <button class="primary"><Icon name={icons.plus}/>{button}</button>
  </form>
}

pub view RenameDialog(id: Text, name: Name, on.save: Edit<Name>, on.close) {
  var draft = Draft.of(name)

  <FormDialog title="Rename {name}" on.close={on.close()}>
    <form
      edits={edit @draft}
      key={id}
      on.submit={
        await on.save(form)
        on.close()
      }
    >
      <Field label="Name" value={edit @draft} required/>
      <FormButtons label="Save" on.cancel={on.close()}/>
    </form>
  </FormDialog>
}
