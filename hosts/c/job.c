// A small processing job. It cleans a simulated record, and shows where the warm water ends. Then it
// carries that record's correction to a single dive.
#include <stdio.h>

#include "glider.h"
#include "mission.h"

static void print_disagreement(const char *when, glider_Disagreement found) {
  printf("Disagreement %s: %.3f C, %.3f in salinity\n", when, found.temperature, found.salinity);
}

static void print_correction(const glider_Report *report) {
  static const char *const sources[] = {
      [glider_Source_nothing] = "nothing",
      [glider_Source_estimated] = "estimated",
      [glider_Source_refitted] = "refitted",
      [glider_Source_known] = "known",
  };
  printf("Source: %s, with a lag error of %.3f s\n", sources[report->source], report->lag_error);
  printf("Applied: lag %.2f s, heat fraction %.3f, heat time %.0f s\n", report->applied.lag,
         report->applied.heat_fraction, report->applied.heat_time);
  print_disagreement("before", report->before);
  print_disagreement("after", report->after);
}

static void print_bin(const glider_Profile *profile, size_t k) {
  if (k >= profile->bins.size || profile->bins.data[k].temperature.count == 0) {
    printf("  %14s", "empty");
  } else {
    printf("  %6.2f  %6.2f", profile->bins.data[k].temperature.value, profile->bins.data[k].salinity.value);
  }
}

static void print_report(const glider_Report *report, double bin_size) {
  size_t counts[4] = {0};
  for (size_t i = 0; i < report->phases.size; i++) counts[report->phases.data[i]]++;
  printf("%zu profiles. Samples: %zu dive, %zu climb, %zu surface, %zu stall\n", report->profiles.size,
         counts[glider_Phase_dive], counts[glider_Phase_climb], counts[glider_Phase_surface],
         counts[glider_Phase_stall]);
  print_correction(report);
  if (report->profiles.size < 2) return;

  printf("\n%7s  %14s  %14s\n", "depth", "first profile", "second profile");
  for (size_t k = 21; k < 29; k++) {
    printf("%5.1f m", ((double)k + 0.5) * bin_size);
    print_bin(&report->profiles.data[0], k);
    print_bin(&report->profiles.data[1], k);
    putchar('\n');
  }
}

// Cleans a simulated record of that many dives. If it returns true, the caller has to drop the report.
static bool clean_dives(size_t dives, const glider_Settings *settings, glider_Report *report) {
  Record record = mission_fly(dives);
  glider_ReportOrProblem result = glider_clean(
      (glider_F64Slice){record.time, record.size}, (glider_F64Slice){record.pressure, record.size},
      (glider_MutableF64Slice){record.temperature, record.size},
      (glider_MutableF64Slice){record.conductivity, record.size}, settings);
  mission_free(&record);
  if (result.kind != glider_ReportOrProblem_ok) {
    fputs(result.failed.kind == glider_Problem_sizes_differ ? "the arrays' sizes differ\n" : "a setting is out of range\n",
          stderr);
    return false;
  }

  *report = result.ok;
  return true;
}

int main(void) {
  glider_Settings settings = glider_default_settings();
  settings.latitude = 36.8;

  glider_Report report;
  if (!clean_dives(10, &settings, &report)) return 1;
  print_report(&report, settings.bin_size);
  settings.known = report.applied;
  glider_drop_Report(&report);

  // One dive is too little to estimate from.
  if (!clean_dives(1, &settings, &report)) return 1;
  puts("\nA single dive, with that correction as the known one:");
  print_correction(&report);
  glider_drop_Report(&report);
  return 0;
}
