// Builds what the public calls return, from the answers for each part.

part of denoise

fn with_regions(take cleaned: CleanedParts, links: [Link]) -> Cleaned {
  proved require every value in cleaned.values { value == value }

  claim result.has_true_regions(links)
  claim identical(result.values, old cleaned.values) and identical(result.parts, old cleaned.parts)
  claim result.part_of == old cleaned.part_of

  values = cleaned.values
  flats = Partition.of_equal(values, links)
  Cleaned {
    region_of: flats.group_of,
    regions: flats.groups.map(nodes => Region { value: values[nodes[0]], nodes }),
    values: cleaned.values,
    part_of: cleaned.part_of,
    parts: cleaned.parts,
  }
}

// Takes what `clean` returned for these readings, links and options.
fn join_regions(
  take cleaned: Cleaned,
  readings: [F64?],
  links: [Link],
  options: Options,
  caution: F64,
) -> Segmented {
  proved require every link in links {
    0 <= link.from < readings.size and 0 <= link.to < readings.size
  }

  proved require readings.size <= 1 << 32
  proved require cleaned.has_true_parts(readings.size, links), cleaned.has_true_regions(links)
  proved require cleaned.parts_bound(cleaned.values, readings)
  proved require cleaned.is_justified(readings, none, options)
  proved require cleaned.keeps_to_cap(readings, options)
  proved require every part in cleaned.parts {
    if part.report is some(report) { report.outcome is not :out_of_iterations }
  }

  claim identical(result.cleaned, old cleaned)
  claim result.has_true_segments(readings, links) and result.has_whole_regions()
  claim result.cleaned.parts_bound(result.values, readings)
  claim result.keeps_to_cap(readings, options)
  claim if identical(result.values, result.cleaned.values) { result.has_just_regions() }
  claim every node, value in result.values {
    if (result.cleaned.noise_at(node) else 0.0) == 0.0 {
      identical(value, result.cleaned.values[node])
    }
  }

  claim result.has_independent_parts(readings, links, options, caution)

  partition = Partition.of_groups(cleaned.part_of, cleaned.parts.map(part => part.nodes))
  counted = linking.without_idle(links)
  settings = cleaned.parts.map(part => settings_for(part, options, caution))
  labeled = label_each(partition, readings, cleaned.values, counted, settings)
  prove every node, level in cleaned.values {
    is_within_cap(level, readings[node], settings[cleaned.part_of[node]])
  } by {
    part_bounds_node(
      cleaned.parts[cleaned.part_of[node]],
      node,
      cleaned.values,
      readings,
      options,
      caution,
    )
  }

  spec labels = labeled.labels
  segmented = with_segments(cleaned, labeled, readings, links)
  prove every part in segmented.cleaned.parts {
    is_labeled_alone(
      part.nodes,
      segmented.segment_of,
      segmented.values,
      readings,
      segmented.cleaned.values,
      counted,
      settings_for(part, options, caution),
    )
  } by {
    numbers_are_ignored(part.nodes, labels, segmented.segment_of, counted)
  }

  segmented
}

fn with_segments(
  take cleaned: Cleaned,
  take labeled: Labeled,
  readings: [F64?],
  links: [Link],
) -> Segmented {
  proved require cleaned.has_true_regions(links)
  proved require cleaned.values.size == readings.size
  proved require labeled.labels.size == readings.size and labeled.values.size == readings.size
  proved require every value in labeled.values { value == value }
  proved require every link in links {
    0 <= link.from < readings.size
      and 0 <= link.to < readings.size
      and if link.weight > 0.0 {
        is_inner = labeled.labels[link.from] == labeled.labels[link.to]
        (is_inner or cleaned.values[link.from] != cleaned.values[link.to])
          and (not is_inner or labeled.values[link.from] == labeled.values[link.to])
      }
  }

  claim identical(result.cleaned, old cleaned) and identical(result.values, old labeled.values)
  claim result.has_true_segments(readings, links)
  claim result.has_whole_regions()
  claim if identical(result.values, result.cleaned.values) { result.has_just_regions() }
  claim every link in links {
    if link.weight > 0.0 {
      (result.segment_of[link.from] == result.segment_of[link.to])
        == ((old labeled).labels[link.from] == (old labeled).labels[link.to])
    }
  }

  grouped = Partition.of_equal(labeled.labels, links)
  spec in_segments = links.filter(
    link => link.weight > 0.0 and labeled.labels.get(link.from) == labeled.labels.get(link.to)
  )
  spec in_regions = links.filter(
    link => link.weight > 0.0 and cleaned.values.get(link.from) == cleaned.values.get(link.to)
  )

  // A segment has one value and whole regions. If no value has changed, it's just one region.
  proof groups_are_flat(grouped.group_of, in_segments, labeled.values)
  proof groups_are_flat(cleaned.region_of, in_regions, grouped.group_of)
  prove if identical(labeled.values, cleaned.values) {
    every node, at in grouped.group_of {
      every other, its in grouped.group_of {
        if at == its { cleaned.region_of[node] == cleaned.region_of[other] }
      }
    }
  } by {
    groups_are_flat(grouped.group_of, in_segments, cleaned.region_of)
  }

  segments = grouped.groups.map(nodes => {
    observed = nodes.count(node => readings[node] is not none)
    Segment { value: labeled.values[nodes[0]], nodes, observed }
  })

  Segmented { cleaned, segments, segment_of: grouped.group_of, values: labeled.values }
}
