// The scale that the chart and the gauges are drawn to.
import ../planner
import ./scale

// The axes keep still during a drag for as long as they can, so the handle stays under the pointer.
pub live room = scale.fitting(planner.settled.dive).stretched_for(planner.forecast.dive)
