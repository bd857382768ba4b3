button start, pause, cancel
sensor door_closed, door_opened
sensor drum_full, water_hot, timer, drum_empty
signal lock, unlock, inflow

var water = 0, speed = 0, rinses = 0
var valve = off, heater = off, pump = off
var locked = off

parallel Washer {
  state Program {
    state Idle {
      on start [in Shut] / rinses = 1 -> Running
    }
    state Paused {
      on start [not in Open] -> deep history Running
      on cancel [not in Open]
        / rinses = 0 -> Draining
    }
    state Done {
      on door_opened -> Idle
    }

    column
    state Running {
      entry / raise lock
      exit / raise unlock
      on pause -> Paused

      state Filling {
        entry / valve = on, raise inflow
        exit / valve = off
        on drum_full -> Washing
      }
      state Draining {
        entry / pump = on
        exit / pump = off
        on drum_empty [rinses > 0]
          / rinses = rinses - 1 -> Filling
        on drum_empty -> Spinning
      }
      state Spinning {
        entry / speed = 1200
        exit / speed = 0
        # At full speed, a pause only brakes.
        on pause [speed > 400] / speed = 400
        on timer -> Done
      }

      column
      state Washing {
        on timer -> Draining

        state Heating {
          entry / heater = on
          exit / heater = off
          on water_hot -> Tumbling
        }
        state Tumbling {
          entry / speed = 50
          exit / speed = 0
        }
      }
    }
  }

  column
  state Door {
    state Open {
      on door_closed -> Shut
    }
    state Shut {
      on door_opened -> Open
      on lock -> Locked
    }
    state Locked {
      entry / locked = on
      exit / locked = off
      on unlock -> Shut
    }
  }

  state Drum {
    state Dry {
      on inflow -> Wet
    }
    state Wet {
      entry / water = 40
      exit / water = 0
      on drum_full [valve] / water = 100
      on drum_empty [pump] -> Dry
    }
  }
}
