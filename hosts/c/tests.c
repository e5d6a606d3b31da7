// Tests what only a real C caller can show: what happens to its memory, and at full size.
#include <math.h>
#include <pthread.h>
#include <stdio.h>
#include <stdlib.h>
#include <string.h>
#include <sys/mman.h>

#include "glider.h"
#include "mission.h"

#define EXPECT(condition) \
  ((condition) ? (void)0 : (fprintf(stderr, "%s:%d: failed: %s\n", __FILE__, __LINE__, #condition), exit(1)))

#define COUNT(array) (sizeof(array) / sizeof *(array))

#define ARRAYS(r)                                                                  \
  (glider_F64Slice){(r).time, (r).size}, (glider_F64Slice){(r).pressure, (r).size}, \
      (glider_MutableF64Slice){(r).temperature, (r).size}, (glider_MutableF64Slice){(r).conductivity, (r).size}

static glider_Report clean_with(Record record, glider_Settings settings) {
  glider_ReportOrProblem result = glider_clean(ARRAYS(record), &settings);
  EXPECT(result.kind == glider_ReportOrProblem_ok);
  return result.ok;
}

static glider_Report clean(Record record) { return clean_with(record, glider_default_settings()); }

// With these, a record of one dive is corrected by its own estimate.
static glider_Settings one_dive_settings(void) {
  glider_Settings settings = glider_default_settings();
  settings.min_pairs = 1;
  settings.max_lag_error = INFINITY;
  return settings;
}

static bool same_readings(Record a, Record b) {
  size_t bytes = a.size * sizeof(double);
  return memcmp(a.temperature, b.temperature, bytes) == 0 && memcmp(a.conductivity, b.conductivity, bytes) == 0;
}

static double *read_only_copy(const double *items, size_t bytes) {
  double *pages = mmap(NULL, bytes, PROT_READ | PROT_WRITE, MAP_PRIVATE | MAP_ANONYMOUS, -1, 0);
  EXPECT(pages != MAP_FAILED);
  memcpy(pages, items, bytes);
  EXPECT(mprotect(pages, bytes, PROT_READ) == 0);
  return pages;
}

// A write to either array would end the process.
static void time_and_pressure_are_never_written(void) {
  Record record = mission_fly(3), guarded = record;
  size_t bytes = record.size * sizeof(double);
  record.time[100] = 0;
  record.pressure[200] = 500;
  guarded.time = read_only_copy(record.time, bytes);
  guarded.pressure = read_only_copy(record.pressure, bytes);

  glider_Report report = clean(guarded);
  EXPECT(report.applied.lag > 0 && report.applied.heat_fraction > 0);
  EXPECT(report.flags.data[100].time == glider_Quality_out_of_order);
  EXPECT(report.flags.data[200].pressure == glider_Quality_spike);

  glider_drop_Report(&report);
  munmap(guarded.time, bytes);
  munmap(guarded.pressure, bytes);
  mission_free(&record);
}

static void pressure_is_not_altered_through_an_overlap(void) {
  Record record = mission_fly(1), original = mission_fly(1), overlapping = record;
  overlapping.temperature = record.pressure;
  glider_Settings settings = one_dive_settings();
  glider_ReportOrProblem result;
  EXPECT(glider_try_clean(NULL, ARRAYS(overlapping), &settings, &result) != glider_RETURNED);
  EXPECT(memcmp(record.pressure, original.pressure, record.size * sizeof(double)) == 0);
  mission_free(&record);
  mission_free(&original);
}

static void a_refusal_says_why_and_changes_nothing(void) {
  Record record = mission_fly(1), original = mission_fly(1);
  glider_Settings settings = one_dive_settings();
  settings.bin_size = 0;
  glider_ReportOrProblem result = glider_clean(ARRAYS(record), &settings);
  EXPECT(result.kind == glider_ReportOrProblem_failed && result.failed.kind == glider_Problem_bad_setting);
  EXPECT(result.failed.bad_setting == glider_Setting_bin_size && same_readings(record, original));

  settings = one_dive_settings();
  settings.min_pairs = -1;
  result = glider_clean(ARRAYS(record), &settings);
  EXPECT(result.kind == glider_ReportOrProblem_failed && result.failed.bad_setting == glider_Setting_min_pairs);

  settings = one_dive_settings();
  settings.known.heat_time = 15;
  result = glider_clean(ARRAYS(record), &settings);
  EXPECT(result.kind == glider_ReportOrProblem_failed && result.failed.bad_setting == glider_Setting_known);

  settings = one_dive_settings();
  settings.smoothing = 51;
  result = glider_clean(ARRAYS(record), &settings);
  EXPECT(result.kind == glider_ReportOrProblem_failed && result.failed.bad_setting == glider_Setting_smoothing);
  EXPECT(same_readings(record, original));
  mission_free(&record);
  mission_free(&original);
}

static void an_empty_record_needs_no_arrays(void) {
  glider_Report report = clean((Record){0});
  EXPECT(report.phases.size == 0 && report.profiles.size == 0 && isnan(report.before.overall));
  glider_drop_Report(&report);
}

// Small bins make filling them the step that needs most memory, and that comes after correcting.
static void running_out_of_memory_changes_nothing(void) {
  Record record = mission_fly(1), original = mission_fly(1);
  glider_Settings settings = one_dive_settings();
  settings.bin_size = 0.01;
  int stops = 0;
  for (size_t limit = 1000;; limit += 20000, stops++) {
    glider_Heap heap = {.limit = limit};
    glider_ReportOrProblem result;
    glider_TryStatus status = glider_try_clean(&heap, ARRAYS(record), &settings, &result);
    glider_free_heap(&heap);
    if (status == glider_RETURNED) break;
    EXPECT(status == glider_OUT_OF_MEMORY && same_readings(record, original));
  }
  EXPECT(stops > 10 && !same_readings(record, original));
  mission_free(&record);
  mission_free(&original);
}

static void *clean_on_thread(void *record) {
  glider_Report report = clean(*(Record *)record);
  glider_drop_Report(&report);
  return NULL;
}

static void threads_can_each_clean_a_record(void) {
  Record alone = mission_fly(20), records[4];
  pthread_t threads[4];
  clean_on_thread(&alone);
  for (int i = 0; i < 4; i++) records[i] = mission_fly(20);
  for (int i = 0; i < 4; i++) EXPECT(pthread_create(&threads[i], NULL, clean_on_thread, &records[i]) == 0);
  for (int i = 0; i < 4; i++) {
    EXPECT(pthread_join(threads[i], NULL) == 0 && same_readings(records[i], alone));
    mission_free(&records[i]);
  }
  mission_free(&alone);
}

// A panic would abort the job, so this feeds in wild readings along with wild, but valid, settings.
static void no_record_stops_a_call(void) {
  static const double readings[] = {NAN, INFINITY, -1.7e308, 1.7e308, 5e-324, -0.0, -5, -3, 1, 10, 45, 12000};
  static const double sizes[] = {5e-324, 1e-9, 0.3, 100, 1e9, 1.7e308};
  srand(1);
  for (int round = 0; round < 2000; round++) {
    Record record = mission_fly(1);
    double *columns[] = {record.time, record.pressure, record.temperature, record.conductivity};
    if (round % 4 == 0) {
      double interval = sizes[rand() % COUNT(sizes)];
      for (size_t i = 0; i < record.size; i++) record.time[i] = (double)i * interval;
    }
    for (int n = rand() % 20; n > 0; n--) {
      double *column = columns[rand() % 4], reading = readings[rand() % COUNT(readings)];
      for (size_t i = rand() % record.size, end = i + 1 + rand() % 6; i < end && i < record.size; i++) column[i] = reading;
    }

    glider_Settings s = one_dive_settings();
    double *fields[] = {&s.max_gap,  &s.temperature_spike, &s.conductivity_spike, &s.surface_pressure,
                        &s.min_speed, &s.speed_window,      &s.min_span,           &s.max_pause,
                        &s.max_lag,  &s.max_heat_time,     &s.outlier_floor,      &s.max_warming};
    for (int n = rand() % 4; n > 0; n--) *fields[rand() % COUNT(fields)] = sizes[rand() % COUNT(sizes)];

    glider_Report report = clean_with(record, s);
    EXPECT(report.phases.size == record.size && report.flags.size == record.size && report.lag_error >= 0);

    // What was applied is accepted as known, and so is a correction that's at its limits.
    glider_Correction knowns[] = {report.applied, {s.max_lag, 0, 0}, {s.max_lag, 1, s.max_heat_time}};
    glider_drop_Report(&report);
    s.known = knowns[round % COUNT(knowns)];
    s.max_lag_error = 0.5;
    s.smoothing = round % 51;
    report = clean_with(record, s);
    glider_drop_Report(&report);
    mission_free(&record);
  }
}

// This is a month at one sample a second. Refitting is the most work that a call can be given.
static void a_long_mission_is_cleaned_in_one_call(glider_Source source) {
  enum { DIVES = 1728 };
  Record record = mission_fly(DIVES);
  glider_Settings settings = glider_default_settings();
  if (source == glider_Source_refitted) {
    settings.max_lag_error = 1e-9;
    settings.known.lag = MISSION_LAG;
  }

  glider_Report report = clean_with(record, settings);
  EXPECT(report.source == source);
  EXPECT(report.profiles.size == 2 * DIVES && report.pair_count == 2 * DIVES - 1);
  EXPECT(fabs(report.applied.lag - MISSION_LAG) < 0.02);
  EXPECT(fabs(report.applied.heat_fraction - MISSION_HEAT_FRACTION) < 0.005);
  EXPECT(fabs(report.applied.heat_time - MISSION_HEAT_TIME) < 1);
  for (size_t i = 0; i < record.size; i++) {
    EXPECT(fabs(record.temperature[i] - mission_temperature(record.pressure[i])) < 0.025);
  }
  glider_drop_Report(&report);
  mission_free(&record);
}

// The dives are alike, so anything that built up along the record would show in the later ones.
static void a_long_mission_is_smoothed_over_the_widest_window(void) {
  enum { DIVES = 1728 };
  Record record = mission_fly(DIVES);
  glider_Settings settings = glider_default_settings();
  settings.smoothing = 50;
  glider_Report report = clean_with(record, settings);
  EXPECT(report.profiles.size == 2 * DIVES);
  for (size_t p = 0; p < report.profiles.size; p++) {
    // Bin 45's window is the whole profile: 24 dbar at 19 C, and 65 at 9 C.
    glider_Mean mean = report.profiles.data[p].bins.data[45].temperature;
    EXPECT(mean.count > 0 && mean.count < 10 && fabs(mean.value - (24 * 19 + 65 * 9) / 89.0) < 0.1);
  }
  glider_drop_Report(&report);
  mission_free(&record);
}

int main(void) {
  time_and_pressure_are_never_written();
  pressure_is_not_altered_through_an_overlap();
  a_refusal_says_why_and_changes_nothing();
  an_empty_record_needs_no_arrays();
  running_out_of_memory_changes_nothing();
  threads_can_each_clean_a_record();
  no_record_stops_a_call();
  a_long_mission_is_cleaned_in_one_call(glider_Source_estimated);
  a_long_mission_is_cleaned_in_one_call(glider_Source_refitted);
  a_long_mission_is_smoothed_over_the_widest_window();
  puts("The C tests passed.");
}
