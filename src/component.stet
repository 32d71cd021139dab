// A component is something that services depend on, such as a database or a power feed.
import ./percent { Percent }
import ./person { Person, Signature }

// Until its owner confirms one, the figure is the estimate of whoever registered the component.
pub data Component { owner: Person, figure: Percent, confirmed: Signature? = none }
