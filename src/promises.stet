// The terms that the claims in denoise.stet are written in. None of this is compiled.

part of denoise

// The parts are just the sets of nodes that links of positive weight connect.
spec fn Cleaned.has_true_parts(self, node_count: Size, links: [Link]) -> Bool {
  weighted = links.filter(link => link.weight > 0.0)
  @values.size == node_count
    and @part_of.size == node_count
    and lists_each_node_once(@part_of, @parts.map(part => part.nodes))
    and (every link in weighted { @part_of.get(link.from) == @part_of.get(link.to) })
    and has_connected_groups(@part_of, weighted)
}

// Each node is in one region, and has its value. Linked nodes share a region if they share a value,
// and a region is connected without leaving it.
spec fn Cleaned.has_true_regions(self, links: [Link]) -> Bool {
  flat_links =
    links.filter(link => link.weight > 0.0 and @values.get(link.from) == @values.get(link.to))
  @region_of.size == @values.size
    and lists_each_node_once(@region_of, @regions.map(region => region.nodes))
    and (every node, region in @region_of { @regions[region].value == @values[node] })
    and (every link in flat_links { @region_of.get(link.from) == @region_of.get(link.to) })
    and has_connected_groups(@region_of, flat_links)
}

// The noise in the report of the node's part.
spec fn Cleaned.noise_at(self, node: Int) -> F64? {
  part = try @parts.get(try @part_of.get(node))
  part.report?.noise
}

// Each of these values is within the range of the readings in its node's part.
spec fn Cleaned.parts_bound(self, values: [F64?], readings: [F64?]) -> Bool {
  every node, value in values {
    @part_of.get(node) is some(at)
      and @parts.get(at) is some(part)
      and is_within_readings(value, own_items(part.nodes, readings))
  }
}

// Each report's noise is one that could be passed. It's the one that was given, or else its part's
// estimate, which is 0 or at least 1e-12 times each of that part's readings.
spec fn Cleaned.has_true_noise(self, readings: [F64?], links: [Link], noise: F64?) -> Bool {
  every part in @parts {
    if part.report is some(report) {
      input.is_valid_noise(report.noise) and match noise {
        some(given) => identical(report.noise, given)
        none => part.has_estimated_noise(readings, linking.counted(links))
      }
    }
  }
}

spec fn Cleaned.is_justified(self, readings: [F64?], noise: F64?, options: Options) -> Bool {
  every part in @parts { part.is_justified(readings, noise, options) }
}

spec fn Cleaned.is_scored(self, readings: [F64?], links: [Link]) -> Bool {
  every part in @parts { part.is_scored(@values, readings, linking.counted(links)) }
}

spec fn Cleaned.keeps_to_cap(self, readings: [F64?], options: Options) -> Bool {
  every part in @parts { part.keeps_to_cap(@values, readings, options) }
}

spec fn Cleaned.has_independent_parts(
  self,
  readings: [F64?],
  links: [Link],
  noise: F64?,
  options: Options,
) -> Bool {
  every part in @parts {
    part.is_cleaned_alone(@values, readings, linking.counted(links), noise, options)
  }
}

// Each node is in one segment, and has its value. A segment is connected without leaving it, and
// counts its own readings.
spec fn Segmented.has_true_segments(self, readings: [F64?], links: [Link]) -> Bool {
  inner_links = links.filter(link => {
    link.weight > 0.0 and @segment_of.get(link.from) == @segment_of.get(link.to)
  })

  @values.size == readings.size
    and @segment_of.size == readings.size
    and lists_each_node_once(@segment_of, @segments.map(found => found.nodes))
    and (every node, at in @segment_of { @segments[at].value == @values[node] })
    and (every found in @segments {
      found.observed == found.nodes.count(node => readings.get(node) is some(some(_)))
    })
    and has_connected_groups(@segment_of, inner_links)
}

spec fn Segmented.has_whole_regions(self) -> Bool {
  every a, region in @cleaned.region_of {
    every b, other in @cleaned.region_of {
      if region == other { @segment_of.get(a) == @segment_of.get(b) }
    }
  }
}

// No two regions are joined, and the values are the cleaned ones.
spec fn Segmented.has_just_regions(self) -> Bool {
  identical(@values, @cleaned.values) and every a, at in @segment_of {
    every b, other in @segment_of {
      if at == other { @cleaned.region_of.get(a) == @cleaned.region_of.get(b) }
    }
  }
}

spec fn Segmented.keeps_to_cap(self, readings: [F64?], options: Options) -> Bool {
  every node, reading in readings {
    if reading is some(observed) {
      @cleaned.noise_at(node) is some(noise)
        and @values.get(node) is some(some(value))
        and (value - observed).abs() <= cap_for(noise, options.change_limit)
    }
  }
}

spec fn Segmented.has_independent_parts(
  self,
  readings: [F64?],
  links: [Link],
  options: Options,
  caution: F64,
) -> Bool {
  counted = linking.counted(links)
  every part in @cleaned.parts {
    noise = part.report?.noise else 0.0
    settings = Settings { noise, change_limit: options.change_limit, caution }
    is_labeled_alone(part.nodes, @segment_of, @values, readings, @cleaned.values, counted, settings)
  }
}
