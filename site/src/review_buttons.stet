// An officer's buttons for accepting or returning a request.
import calls
import icons { Icon }
import ../../src/requests { ShownRequest }
import ../../src/review
import ./layout { FormButtons, FormDialog }

pub view ReviewButtons(year: Int, district_id: Text, request: ShownRequest) {
  live decision = calls.deciding_on(request.revision)
  var is_returning = false

  <button on.click={@is_returning = true}><Icon name={icons.undo_2}/>"Return"</button>
  if request.status is :handed_in {
    <button
      class="primary"
      on.click={await Server.review.accept(year, district_id, @decision.seen)}
    >
      <Icon name={icons.check}/>"Accept"
    </button>
  }
  if @is_returning {
    <FormDialog title="Return this request" on.close={@is_returning = false}>
      <form on.submit={await Server.review.send_back(year, district_id, @decision.seen, form)}>
        <div>
          <label>
            "What should change?" <textarea name="reason" rows="4" required autofocus></textarea>
          </label>
        </div>
        <p class="muted">"It stays out of the order until it's handed in again and accepted."</p>
        <FormButtons label="Return it" on.cancel={@is_returning = false}/>
      </form>
    </FormDialog>
  }
}
