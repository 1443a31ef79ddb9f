// The package's promise about winners has a premise. This shows that a real dialect meets it.

import ../proved { Query }
import ./main { Routes }

pub proof fn a_get_request_is_possible(query: Query<Routes>) {
  require query.facts == [:method(:get)]
  claim query.is_possible(Routes {})
}
