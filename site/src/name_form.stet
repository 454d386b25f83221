// A form that adds something which has only a name, such as a district.
import icons { Icon }
import ../../src/districts { Name }

pub view NewNameForm(label: Str, button: Str, on.add: Name) {
  fn add(name: Name) { await on.add(name) }

  <form
    class="row"
    on.submit={
      await add(form)
      form.reset()
    }
  >
    <div>
      <input name="name" aria-label={label} placeholder={label} autocomplete="off" required/>
    </div>
    <button class="primary"><Icon name={icons.plus}/>{button}</button>
  </form>
}
