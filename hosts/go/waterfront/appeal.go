package waterfront

// #include "lib/waterfront.h"
import "C"

// A Point is a place on the caller's map, in meters.
type Point struct{ X, Y int32 }

func (p Point) toC() C.waterfront_Point {
	return C.waterfront_Point{x: C.int32_t(p.X), y: C.int32_t(p.Y)}
}

// An Influence is what something does for the appeal of its surroundings.
type Influence struct {
	Lift  int16  // the percentage that it adds to rents on its own spot; negative for a nuisance
	Reach uint16 // the distance in meters at which the lift has faded to nothing
}

func (i Influence) toC() C.waterfront_Influence {
	return C.waterfront_Influence{lift: C.int16_t(i.Lift), reach: C.uint16_t(i.Reach)}
}

// A Work is a public work, such as a promenade. A long one is several works in a row. Their lifts
// add up and each is rounded, so the total depends on how finely it's drawn.
type Work struct {
	At        Point
	Influence Influence
	Opens     int // the quarter in which it opens, or the next one if that has passed
}

func (w Work) toC() C.waterfront_Work {
	return C.waterfront_Work{at: w.At.toC(), influence: w.Influence.toC(), opens: C.int64_t(w.Opens)}
}
