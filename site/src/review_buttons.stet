// An officer's buttons for accepting or returning a request.
import calls
import icons { Icon }
import ../../src/request { Reason }
import ../../src/requests { ShownRequest }
import ../../src/review
import ./layout { FormButtons, FormDialog }

// Draw this even while it has no buttons, or it would forget what the officer had read.
pub view ReviewButtons(year: Int, district_id: Text, request: ShownRequest, is_open: Bool) {
  live decision = calls.deciding_on(request.revision)

  if is_open and request.status is not :returned {
    <ReturnButton
      on.send={await Server.review.send_back(year, district_id, @decision.seen, value)}
    />
  }
  if request.status is :handed_in {
    <button
      class="primary"
      on.click={await Server.review.accept(year, district_id, @decision.seen)}
    >
      <Icon name={icons.check}/>"Accept"
    </button>
  }
}

view ReturnButton(on.send: Reason) {
  var is_asking = false

  fn send(reason: Reason) { await on.send(reason) }

  <button on.click={@is_asking = true}><Icon name={icons.undo_2}/>"Return"</button>
  if @is_asking {
    <FormDialog title="Return this request" on.close={@is_asking = false}>
      <form on.submit={await send(form)}>
        <div>
          <label>
            "What should change?" <textarea name="reason" rows="4" required autofocus></textarea>
          </label>
        </div>
        <p class="muted">"It stays out of the order until it's handed in again and accepted."</p>
        <FormButtons label="Return it" on.cancel={@is_asking = false}/>
      </form>
    </FormDialog>
  }
}
