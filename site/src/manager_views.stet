// What only the managers' screens show.
import icons { Icon }

pub view CompanyNames(names: [Text]) {
  <ul class="company-names" aria-label="Companies that asked">
    for name in names { <li class="badge">{name}</li> }
  </ul>
}

pub view PrivateReasoning(label: Str = "Private reasoning", text: Str, children: view()) {
  <figure class="reasoning">
    <figcaption><Icon name={icons.lock}/>{label}</figcaption>
    <p class="written">{text}</p>
    children()
  </figure>
}
