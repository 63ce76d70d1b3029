// The pieces that the forms share.
import widgets/dialog
import ../editing
import ../rules/records { Id, Plant }

// A stray click outside doesn't close it, so that a half-filled form isn't lost.
pub view FormDialog(title: Str, problem: Str?, on.save, children: view()) {
  <dialog.AlertDialog class="form-dialog" aria-label={title} on.close={editing.close()}>
    <form on.submit={on.save()}>
      <h2>{title}</h2>
      children()
      if editing.is_outdated {
        <p class="alert danger" role="alert">
          "This has been changed since you opened it, perhaps in another tab. Cancel, and open it again."
        </p>
      } else if problem is some(message) {
        <p class="alert danger" id="form-problem" role="alert">{message}</p>
      }
      <footer>
        <button type="button" on.click={editing.close()}>"Cancel"</button>
        <button class="primary" disabled={editing.is_outdated}>"Save"</button>
      </footer>
    </form>
  </dialog.AlertDialog>
}

pub view ParentFields(choices: List<Plant>, edit mother: Id?, edit father: Id?) {
  <div class="side-by-side">
    <label>
      "Mother"
      <select required value={edit @mother}>
        <option value="">"Choose a plant"</option>
        for plant in choices { <option value={plant.id}>{plant.name}</option> }
      </select>
    </label>
    <label>
      "Pollen from"
      <select value={edit @father}>
        <option value="">"The open field"</option>
        for plant in choices {
          <option value={plant.id}>
            {plant.name} if plant.id == @mother { " (selfed)" }
          </option>
        }
      </select>
    </label>
  </div>
}
