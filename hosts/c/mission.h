// A simulated glider, which stands in for the job's telemetry.
#ifndef MISSION_H
#define MISSION_H
#include <stddef.h>

typedef struct {
  size_t size;
  double *time, *pressure, *temperature, *conductivity;
} Record;

// How slow the simulated sensors are.
#define MISSION_LAG 1.2
#define MISSION_HEAT_FRACTION 0.08
#define MISSION_HEAT_TIME 15.0

// Each dive goes to 90 dbar and back, and has this many samples, about a second apart.
enum { MISSION_SAMPLES_PER_DIVE = 1500 };

Record mission_fly(size_t dives);
void mission_free(Record *record);

// The water's true temperature at a pressure.
double mission_temperature(double pressure);

#endif
