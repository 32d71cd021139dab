// A component is something that services depend on, such as a database or a power feed.
import ./percent { Percent }
import ./person { Person }

pub data Component { owner: Person, figure: Percent }
