// Inviting someone, and placing a customer in a company.
import calls
import text_search
import widgets/combobox { Option, SearchableSelect }
import widgets/dialog { Dialog }
import ../../src/companies { ListedCompany }
import ../../src/people { Person }
import ../../src/roles { Role }
import ./layout { Field, KeptFields }

pub view InviteDialog(choices: [ListedCompany], is_admin: Bool, on.close) {
  var role = Role.customer

  <Dialog aria-label="Invitation" on.close={on.close()}>
    <form
      on.submit={
        // allow(unchecked-edit): The form starts blank, and only offers the saved companies.
        await Server.people.invite(@role, form)
        on.close()
      }
    >
      <h2>"Invitation"</h2>
      <Field label="Their name" name="name" required autocomplete="off"/>
      <Field label="Their email" name="email" type="email" required autocomplete="off"/>
      if is_admin {
        <label>
          "Their role"
          <select value={edit @role}>
            for choice in Role.all { <option value={choice.name}>{choice.name}</option> }
          </select>
        </label>
      }
      <KeptFields is_shown={@role is :customer}>
        <CompanyField choices={choices} placeholder="Go by their email's domain"/>
      </KeptFields>
      match @role {
        :customer => {}
        :manager => <p class="muted">
          "A manager sees every company's requests, and decides them."
        </p>
        :admin => <p class="muted">
          "An admin can demote or disable any other admin, including you."
        </p>
      }
      <footer>
        <button type="button" on.click={on.close()}>"Cancel"</button>
        <button class="primary">"Invite"</button>
      </footer>
    </form>
  </Dialog>
}

pub view PlaceDialog(person: Person, choices: [ListedCompany], on.close) {
  live decision = calls.deciding_on(person)

  <Dialog aria-label="Choose a company" on.close={on.close()}>
    <form
      on.submit={
        await Server.people.place(@decision.seen, form)
        on.close()
      }
    >
      <h2>"Where does {person.name} work?"</h2>
      <p class="muted">
        "{person.email} will be able to read all that this company has asked."
        if person.company is some(company) {
          " What they've asked so far stays with {company}, unless you move it on each request's page."
        }
      </p>
      <CompanyField choices={choices} required/>
      <footer>
        <button type="button" on.click={on.close()}>"Cancel"</button>
        <button class="primary">"Place"</button>
      </footer>
    </form>
  </Dialog>
}

view CompanyField(choices: [ListedCompany], placeholder: Str = "", required: Bool = false) {
  var typed = ""
  live options = choices
    .filter(company => text_search.contains(company.details.name, @typed))
    .map(company => Option { value: company.id, label: company.details.name })

  <div class="field">
    <label for="company">"Their company"</label>
    <SearchableSelect
      id="company"
      name="company_id"
      options={@options}
      no_options="Add it under Companies first."
      placeholder={placeholder}
      required={required}
      on.search={@typed = value}
    />
  </div>
}
