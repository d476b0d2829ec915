// The desk's promise to customers, in three steps.
import icons { Icon }

pub view HowItWorks() {
  <ol class="steps">
    <li>
      <Icon name={icons.message_square_plus}/>
      <strong>"Every request is heard"</strong>
      <p>"A product manager accepts it, joins it to a duplicate or postpones it."</p>
    </li>
    <li>
      <Icon name={icons.hourglass}/>
      <strong>"“Not yet” comes with a condition"</strong>
      <p>
        "That's a date, or a number of different companies that ask. You can watch it get closer."
      </p>
    </li>
    <li>
      <Icon name={icons.gavel}/>
      <strong>"When it's met, it's heard again"</strong>
      <p>
        "The request returns to the desk by itself. Only a recorded decision can replace its condition."
      </p>
    </li>
  </ol>
}
