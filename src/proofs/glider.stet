// Rules that compare two calls of `clean`.

part of glider

// Smoothing changes nothing but the values in bins. This cleans two copies of a record, with
// settings that differ in nothing else.
pub fn smoothing_changes_only_bins(
  record: Record,
  settings: Settings,
  smoothing: Int,
) -> ProofOnly<Bool> {
  claim if succeeds { result }

  var temperature = copy record.temperature, conductivity = copy record.conductivity
  report = clean(record.time, record.pressure, edit temperature, edit conductivity, settings)

  var other_temperature = copy record.temperature, other_conductivity = copy record.conductivity
  other = clean(
    record.time,
    record.pressure,
    edit other_temperature,
    edit other_conductivity,
    Settings { ..settings, smoothing },
  )

  spec cleaned = Record { time: record.time, pressure: record.pressure, temperature, conductivity }
  spec grid = Grid {
    bin_size: settings.bin_size,
    gravity: seawater.surface_gravity(settings.latitude),
  }

  prove identical(temperature, other_temperature) and identical(conductivity, other_conductivity)
  prove identical(report, Report { ..other, profiles: report.profiles })
  prove every p, profile in report.profiles {
    profile.is_alike_but_for_values(other.profiles[p])
  } by {
    part = Part {
      record: cleaned,
      flags: report.flags,
      phases: report.phases,
      leg: profile.leg(),
      grid,
      smoothing: settings.smoothing,
    }

    // Both calls bin the same readings, so their bins have the same counts.
    bins.smoothing_keeps_counts(part, smoothing, profile.bins, other.profiles[p].bins)
  }

  proof_only(
    identical(temperature, other_temperature)
      and identical(conductivity, other_conductivity)
      and identical(report, Report { ..other, profiles: report.profiles })
      and report.profiles.size == other.profiles.size
      and every p in 0..report.profiles.size {
        report.profiles[p].is_alike_but_for_values(other.profiles[p])
      }
  )
}

spec fn Profile.is_alike_but_for_values(self, other: Profile) -> Bool {
  @leg() == other.leg() and bins.have_same_counts(@bins, other.bins)
}
