// Rules that compare two calls.

import ./denoise { Link, Options, clean_best_effort, segment }
import ./src/link { counted }
import ./src/parts { own_edges, own_items }
import ./src/segments { is_inside, settings_for }

// Unlinked parts never exchange values. If two graphs have a part with the same readings and links,
// it gets the same values and the same report in both, to the last bit. The rest of the graphs can
// differ in any way, and so can the numbers of the part's nodes, as long as their order is the
// same.
pub proof fn a_part_depends_only_on_itself(
  readings: [F64?],
  links: [Link],
  other_readings: [F64?],
  other_links: [Link],
  noise: F64?,
  options: Options,
) {
  claim if clean_best_effort(readings, links, noise, options) returns cleaned {
    if clean_best_effort(other_readings, other_links, noise, options) returns other {
      every part in cleaned.parts {
        every twin in other.parts {
          is_same_input = identical(
            own_items(part.nodes, readings),
            own_items(twin.nodes, other_readings),
          )
            and identical(
              own_edges(part.nodes, counted(links)),
              own_edges(twin.nodes, counted(other_links)),
            )
          if is_same_input {
            identical(part.report, twin.report)
              and identical(
                own_items(part.nodes, cleaned.values),
                own_items(twin.nodes, other.values),
              )
          }
        }
      }
    }
  }
}

// The same goes for segments. The two parts get the same values, and the same links are inside a
// segment in both. Segments are connected, so that makes them the same.
pub proof fn segments_depend_only_on_their_part(
  readings: [F64?],
  links: [Link],
  other_readings: [F64?],
  other_links: [Link],
  noise: F64?,
  options: Options,
  caution: F64,
) {
  claim if segment(readings, links, noise, options, caution) returns one {
    if segment(other_readings, other_links, noise, options, caution) returns other {
      every part in one.cleaned.parts {
        every twin in other.cleaned.parts {
          edges = own_edges(part.nodes, counted(links))
          is_same_input = identical(
            own_items(part.nodes, readings),
            own_items(twin.nodes, other_readings),
          ) and identical(edges, own_edges(twin.nodes, counted(other_links)))
          if is_same_input {
            identical(own_items(part.nodes, one.values), own_items(twin.nodes, other.values))
              and every edge in edges {
                is_inside(edge, part.nodes, one.segment_of)
                  == is_inside(edge, twin.nodes, other.segment_of)
              }
          }
        }
      }
    }
  }

  a_part_depends_only_on_itself(readings, links, other_readings, other_links, noise, options)

  // The same report gives the same settings for joining.
  prove if segment(readings, links, noise, options, caution) returns one {
    if segment(other_readings, other_links, noise, options, caution) returns other {
      every part in one.cleaned.parts {
        every twin in other.cleaned.parts {
          if identical(part.report, twin.report) {
            identical(settings_for(part, options, caution), settings_for(twin, options, caution))
          }
        }
      }
    }
  }
}

// A part whose noise was estimated gets just the values and the report that it would if that number
// were passed, to the last bit.
pub proof fn an_estimate_cleans_as_a_given_noise(
  readings: [F64?],
  links: [Link],
  noise: F64,
  options: Options,
) {
  claim if clean_best_effort(readings, links, none, options) returns estimated {
    if clean_best_effort(readings, links, noise, options) returns given {
      every part in estimated.parts {
        every twin in given.parts {
          if part.nodes == twin.nodes and identical(part.report?.noise, some(noise)) {
            identical(part.report, twin.report)
              and identical(
                own_items(part.nodes, estimated.values),
                own_items(twin.nodes, given.values),
              )
          }
        }
      }
    }
  }
}

// It gets the same segments too.
pub proof fn an_estimate_segments_as_a_given_noise(
  readings: [F64?],
  links: [Link],
  noise: F64,
  options: Options,
  caution: F64,
) {
  claim if segment(readings, links, none, options, caution) returns estimated {
    if segment(readings, links, noise, options, caution) returns given {
      every part in estimated.cleaned.parts {
        every twin in given.cleaned.parts {
          if part.nodes == twin.nodes and identical(part.report?.noise, some(noise)) {
            identical(own_items(part.nodes, estimated.values), own_items(twin.nodes, given.values))
              and every edge in own_edges(part.nodes, counted(links)) {
                is_inside(edge, part.nodes, estimated.segment_of)
                  == is_inside(edge, twin.nodes, given.segment_of)
              }
          }
        }
      }
    }
  }

  an_estimate_cleans_as_a_given_noise(readings, links, noise, options)

  // Joining starts from the same cleaned values, with the same settings.
  prove if segment(readings, links, none, options, caution) returns estimated {
    if segment(readings, links, noise, options, caution) returns given {
      every part in estimated.cleaned.parts {
        every twin in given.cleaned.parts {
          if part.nodes == twin.nodes and identical(part.report?.noise, some(noise)) {
            identical(part.nodes, twin.nodes)
              and identical(
                settings_for(part, options, caution),
                settings_for(twin, options, caution),
              )
              and identical(
                own_items(part.nodes, estimated.cleaned.values),
                own_items(twin.nodes, given.cleaned.values),
              )
          }
        }
      }
    }
  }
}
