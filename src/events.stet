// All that can happen to a run after it's created. The journal is a list of these.
import json { Json }
import ./exposure { Exposure }
import ./thickness { Amount, Range }

pub type Event =
  | exposure(Exposure)        // The chamber may deposit, from now on.
  | reading(Reading)          // That exposure is over, and was measured.
  | finished(LayerRange)      // The layer will get no more material.
  | paused                    // The controller was told to stop, and did so between exposures.
  | interrupted(LayerRange)   // An exposure's reading was lost, so the layer is only bounded.
  | rescue(Rescue)            // This recipe replaces the old one, for what's still to come.
  | strip(Recommendation)     // No rescue was found.
  | measurement(Measurement)  // A layer is now within this range, by the shop's own instrument.
  | withdrawal(Withdrawal)    // That measurement is no longer trusted.
  | setting(Setting)          // The recipe is revised by hand, so that a layer ends at this.

pub data Reading { step: Int, growth: Amount }

// The thickness of one layer, whose number counts from 1.
pub data LayerRange { layer: Int, thickness: Range }

// What's still to be deposited: first the rest of the current layer, and then each later one.
pub type Plan = List<Amount>

pub data Rescue { revision: Int, remaining: Plan }
pub data Recommendation { closest: Plan }
pub data Measurement { number: Int, layer: Int, thickness: Range }
pub data Withdrawal { measurement: Int }

// Its plan follows from the run, and isn't saved. It may come at almost any time, and a line that
// long would let damage to several others pass for one torn line. Whether it lifted advice to strip
// is saved, so that a journal still reads the same to a build that would judge it otherwise.
pub data Setting { revision: Int, layer: Int, nm: Amount, lifts_advice: Bool = false }

pub Reading is Json
