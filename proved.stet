// Rules that compare two calls.

import ./denoise { Link, Options, clean_best_effort }
import ./src/link { joining }
import ./src/parts { own_edges, own_items }

// Unlinked parts never exchange values. If two graphs have a part with the same readings and links,
// it gets the same values and the same report in both, to the last bit. The rest of the graphs can
// differ in any way, and so can the numbers of the part's nodes, as long as their order is the
// same.
pub proof fn a_part_depends_only_on_itself(
  readings: [F64?],
  links: [Link],
  other_readings: [F64?],
  other_links: [Link],
  noise: F64,
  options: Options,
) {
  claim if clean_best_effort(readings, links, noise, options) returns cleaned {
    if clean_best_effort(other_readings, other_links, noise, options) returns other {
      every part in cleaned.parts {
        every twin in other.parts {
          is_same_input = identical(
            own_items(part.nodes, readings),
            own_items(twin.nodes, other_readings),
          )
            and identical(
              own_edges(part.nodes, joining(links)),
              own_edges(twin.nodes, joining(other_links)),
            )
          if is_same_input {
            identical(part.report, twin.report)
              and identical(
                own_items(part.nodes, cleaned.values),
                own_items(twin.nodes, other.values),
              )
          }
        }
      }
    }
  }
}
