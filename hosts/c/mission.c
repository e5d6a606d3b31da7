#include "mission.h"

#include <math.h>
#include <stdio.h>
#include <stdlib.h>

#include "glider.h"

double mission_temperature(double pressure) { return 14 - 5 * tanh((pressure - 25) / 4); }

static double salinity_at(double pressure) { return 34.5 + 0.3 * tanh((pressure - 27) / 8); }

// The glider floats for two minutes, sinks, hovers for a minute at 60 dbar, sinks on, and rises.
static double pressure_at(double time) {
  double t = fmod(time, MISSION_SAMPLES_PER_DIVE);
  double sinking = t < 580 ? fmin((t - 120) * 0.15, 60) : (t - 180) * 0.15;
  return fmax(0, fmin(sinking, (MISSION_SAMPLES_PER_DIVE - t) * 0.125));
}

static double conductivity_of(double salinity, double temperature, double pressure) {
  double conductivity = 4;
  for (int i = 0; i < 6; i++) conductivity *= salinity / glider_salinity(conductivity, temperature, pressure);
  return conductivity;
}

// Returns a number from -1 to 1, in the same sequence on every machine.
static double noise(uint64_t *state) {
  *state = *state * 6364136223846793005u + 1442695040888963407u;
  return (double)(*state >> 11) / 0x1p52 - 1;
}

static double *allocate(size_t count) {
  double *items = calloc(count, sizeof *items);
  if (!items) {
    fputs("no memory for the record\n", stderr);
    exit(1);
  }
  return items;
}

Record mission_fly(size_t dives) {
  enum { STEPS = 5 };
  size_t size = dives * MISSION_SAMPLES_PER_DIVE;
  Record record = {size, allocate(size), allocate(size), allocate(size), allocate(size)};
  double time = 0, thermistor = mission_temperature(0), wall = thermistor;
  uint64_t state = 1;

  for (size_t i = 0; i < size; i++) {
    double step = ((double)i + 1 + 0.05 * noise(&state) - time) / STEPS;
    double thermistor_kept = exp(-step / MISSION_LAG), wall_kept = exp(-step / MISSION_HEAT_TIME);
    for (int n = 0; n < STEPS; n++, time += step) {
      double water = mission_temperature(pressure_at(time + step / 2));
      thermistor = water + (thermistor - water) * thermistor_kept;
      wall = water + (wall - water) * wall_kept;
    }

    double pressure = pressure_at(time), water = mission_temperature(pressure);
    double cell = water + MISSION_HEAT_FRACTION * (wall - water);
    record.time[i] = 1.8e9 + time;
    record.pressure[i] = pressure + 0.01 * noise(&state);
    record.temperature[i] = thermistor + 0.002 * noise(&state);
    record.conductivity[i] = conductivity_of(salinity_at(pressure), cell, pressure) + 0.0002 * noise(&state);
  }
  return record;
}

void mission_free(Record *record) {
  free(record->time);
  free(record->pressure);
  free(record->temperature);
  free(record->conductivity);
}
