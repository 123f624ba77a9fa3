// Rules that compare two calls.

import ./denoise { Link, Options, clean_best_effort, segment }
import ./src/link { joining }
import ./src/parts { own_edges, own_items }
import ./src/segments { is_inside }

// Unlinked parts never exchange values. If two graphs have a part with the same readings and links,
// it gets the same values and the same report in both, to the last bit. The rest of the graphs can
// differ in any way, and so can the numbers of the part's nodes, as long as their order is the
// same.
pub proof fn a_part_depends_only_on_itself(
  readings: [F64?],
  links: [Link],
  other_readings: [F64?],
  other_links: [Link],
  noise: F64?,
  options: Options,
) {
  claim if clean_best_effort(readings, links, noise, options) returns cleaned {
    if clean_best_effort(other_readings, other_links, noise, options) returns other {
      every part in cleaned.parts {
        every twin in other.parts {
          is_same_input = identical(
            own_items(part.nodes, readings),
            own_items(twin.nodes, other_readings),
          )
            and identical(
              own_edges(part.nodes, joining(links)),
              own_edges(twin.nodes, joining(other_links)),
            )
          if is_same_input {
            identical(part.report, twin.report)
              and identical(
                own_items(part.nodes, cleaned.values),
                own_items(twin.nodes, other.values),
              )
          }
        }
      }
    }
  }
}

// The same goes for segments. The two parts get the same values, and the same links are inside a
// segment in both. Segments are connected, so that makes them the same.
pub proof fn segments_depend_only_on_their_part(
  readings: [F64?],
  links: [Link],
  other_readings: [F64?],
  other_links: [Link],
  noise: F64?,
  options: Options,
  caution: F64,
) {
  claim if segment(readings, links, noise, options, caution) returns one {
    if segment(other_readings, other_links, noise, options, caution) returns other {
      every part in one.cleaned.parts {
        every twin in other.cleaned.parts {
          edges = own_edges(part.nodes, joining(links))
          is_same_input = identical(
            own_items(part.nodes, readings),
            own_items(twin.nodes, other_readings),
          ) and identical(edges, own_edges(twin.nodes, joining(other_links)))
          if is_same_input {
            identical(own_items(part.nodes, one.values), own_items(twin.nodes, other.values))
              and every edge in edges {
                is_inside(edge, part.nodes, one.segment_of)
                  == is_inside(edge, twin.nodes, other.segment_of)
              }
          }
        }
      }
    }
  }

  a_part_depends_only_on_itself(readings, links, other_readings, other_links, noise, options)
}
