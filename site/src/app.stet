// A calibration log that measures drift, and prepares the evidence for changing an interval.
import ./layout { Layout, NotFound }
import ./screens/evidence
import ./screens/gauge_screen
import ./screens/model_screen
import ./screens/models
import ./screens/schedule

view Missing() at else in Layout { <NotFound what="page"/> }
