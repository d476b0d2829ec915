// The managers' list of companies.
import editing { Draft }
import icons { Icon }
import extra/data_table { DataTable }
import widgets/dialog { Dialog }
import ../../src/companies { CompanyDetails, ListedCompany }
import ./layout { Field, Shell }

view CompaniesScreen() at "/companies" in Shell {
  live listed = await Server.companies.list()
  live columns = [
    data_table.column("details.name", "Company"),
    data_table.column("details.domain", "People are placed by"),
    data_table.actions_column("Actions"),
  ]
  live table =
    data_table.table(@listed, company => company.id, @columns, default_sort: "details.name")
  var is_adding = false
  var edited_id: Text? = none

  <title>"Companies"</title>
  <header>
    <hgroup>
      <h1>"Companies"</h1>
      <p>"Each counts once toward a condition, however many of its people ask."</p>
    </hgroup>
    <button class="primary" on.click={@is_adding = true}>
      <Icon name={icons.plus}/>"Add a company"
    </button>
  </header>
  <DataTable table={@table} label="Companies" empty="Add a company, so that its people can ask.">
    view cell(company, field) {
      match field {
        "details.name" => <strong>{company.details.name}</strong>
        "details.domain" => {
          if company.details.domain is some(domain) {
            "@{domain}"
          } else {
            <span class="muted">"A manager"</span>
          }
        }
        "actions" => {
          <button
            class="ghost icon"
            aria-label="Edit {company.details.name}"
            on.click={@edited_id = company.id}
          >
            <Icon name={icons.pencil}/>
          </button>
        }
        else => "{@table.cell_text(company, field)}"
      }
    }
  </DataTable>
  if @is_adding { <NewCompanyDialog on.close={@is_adding = false}/> }
  if @listed.first_where(it => it.id == @edited_id) is some(company) {
    <EditCompanyDialog company={company} on.close={@edited_id = none}/>
  }
}

view NewCompanyDialog(on.close) {
  var draft = Draft<CompanyDetails>.blank()

  <Dialog aria-label="New company" on.close={on.close()}>
    <form
      edits={edit @draft}
      key={1}
      on.submit={
        _ = await Server.companies.add(form)
        on.close()
      }
    >
      <h2>"New company"</h2>
      <CompanyFields company={edit @draft} on.cancel={on.close()}/>
    </form>
  </Dialog>
}

view EditCompanyDialog(company: ListedCompany, on.close) {
  var draft = Draft.of(company.details)

  <Dialog aria-label="Edit company" on.close={on.close()}>
    <form
      edits={edit @draft}
      key={company.id}
      on.submit={
        await Server.companies.update(company.id, form)
        on.close()
      }
    >
      <h2>"Edit company"</h2>
      <CompanyFields company={edit @draft} on.cancel={on.close()}/>
    </form>
  </Dialog>
}

view CompanyFields(edit company: Draft<CompanyDetails>, on.cancel) {
  <Field label="Company name" value={edit @company.name} required autofocus/>
  <Field
    label="Email domain"
    hint="Optional. Anyone who joins with an address there can read this company's requests."
    value={edit @company.domain}
    placeholder="example.com"
  />
  <footer>
    <button type="button" on.click={on.cancel()}>"Cancel"</button>
    <button class="primary">"Save"</button>
  </footer>
}
