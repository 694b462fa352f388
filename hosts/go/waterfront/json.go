package waterfront

import (
	"encoding/json"
	"errors"
	"fmt"
	"reflect"
)

// In JSON, a cause, an outcome or a status is an object with a Name in words, and then its fields.
// Saved reports hold these words, so they mustn't change.
const (
	namePricedOut      = "priced out"
	nameRebuilding     = "rebuilding"
	nameStillSearching = "still searching"
	nameRehoused       = "rehoused"
	nameHoused         = "housed"
	nameSearching      = "searching"
	nameLeft           = "left"
)

var shortageNames = map[Shortage]string{
	NothingSuitable:   "nothing suitable",
	NothingAffordable: "nothing affordable",
}

func (c PricedOut) MarshalJSON() ([]byte, error) {
	type fields PricedOut // without this method
	return withName(namePricedOut, fields(c))
}

func (Rebuilding) MarshalJSON() ([]byte, error) { return withName(nameRebuilding, struct{}{}) }

func (StillSearching) MarshalJSON() ([]byte, error) { return withName(nameStillSearching, struct{}{}) }

func (o Rehoused) MarshalJSON() ([]byte, error) {
	type fields Rehoused
	return withName(nameRehoused, fields(o))
}

func (s Housed) MarshalJSON() ([]byte, error) { return withName(nameHoused, s.Lease) }

func (s Searching) MarshalJSON() ([]byte, error) {
	type fields Searching
	return withName(nameSearching, fields(s))
}

func (s Left) MarshalJSON() ([]byte, error) {
	reason, ok := shortageNames[s.Reason]
	if !ok {
		return nil, fmt.Errorf("%w: Shortage(%d)", ErrUnknownConstant, s.Reason)
	}
	return withName(nameLeft, struct {
		Quarter      int
		Reason       string
		CheapestRent int64
	}{s.Quarter, reason, s.CheapestRent})
}

// withName writes a struct as an object whose first member is its Name.
func withName(name string, fields any) ([]byte, error) {
	object, err := json.Marshal(fields)
	if err != nil {
		return nil, err
	}
	text := fmt.Appendf(nil, `{"Name":%q`, name)
	if string(object) != "{}" {
		text = append(text, ',')
	}
	return append(text, object[1:]...), nil
}

// A savedCase has the fields of every cause, outcome and status. Its Name says which of them count.
type savedCase struct {
	Name         string
	AskingRent   int64
	Quarter      int
	Quarters     int
	Lease        Lease
	Reason       string
	CheapestRent int64
	housedLease
}

// Housed embeds its lease, so that lease's fields are beside the Name.
type housedLease Lease

// restore sets into to what was saved, which has to be a T.
func restore[T any](saved savedCase, into *T) error {
	var value any
	switch saved.Name {
	case namePricedOut:
		value = PricedOut{saved.AskingRent}
	case nameRebuilding:
		value = Rebuilding{}
	case nameStillSearching:
		value = StillSearching{}
	case nameRehoused:
		value = Rehoused{saved.Quarter, saved.Lease}
	case nameHoused:
		value = Housed{Lease(saved.housedLease)}
	case nameSearching:
		value = Searching{saved.Quarters}
	case nameLeft:
		reason, err := shortageNamed(saved.Reason)
		if err != nil {
			return err
		}
		value = Left{saved.Quarter, reason, saved.CheapestRent}
	}
	restored, ok := value.(T)
	if !ok {
		return fmt.Errorf("%w: %q is no %s", ErrUnknownName, saved.Name, reflect.TypeFor[T]().Name())
	}
	*into = restored
	return nil
}

func shortageNamed(name string) (Shortage, error) {
	for shortage, known := range shortageNames {
		if known == name {
			return shortage, nil
		}
	}
	return 0, fmt.Errorf("%w: %q is no Shortage", ErrUnknownName, name)
}

func readCase[T any](text []byte, into *T) error {
	var saved savedCase
	if err := json.Unmarshal(text, &saved); err != nil {
		return err
	}
	return restore(saved, into)
}

func (c *PricedOut) UnmarshalJSON(text []byte) error      { return readCase(text, c) }
func (c *Rebuilding) UnmarshalJSON(text []byte) error     { return readCase(text, c) }
func (o *StillSearching) UnmarshalJSON(text []byte) error { return readCase(text, o) }
func (o *Rehoused) UnmarshalJSON(text []byte) error       { return readCase(text, o) }
func (s *Housed) UnmarshalJSON(text []byte) error         { return readCase(text, s) }
func (s *Searching) UnmarshalJSON(text []byte) error      { return readCase(text, s) }
func (s *Left) UnmarshalJSON(text []byte) error           { return readCase(text, s) }

// UnmarshalJSON reads an entry that json.Marshal wrote.
func (d *Displacement) UnmarshalJSON(text []byte) error {
	type fields Displacement // without this method
	var saved struct {
		fields
		Cause, Outcome savedCase
	}
	if err := json.Unmarshal(text, &saved); err != nil {
		return err
	}
	entry := Displacement(saved.fields)
	if err := errors.Join(restore(saved.Cause, &entry.Cause), restore(saved.Outcome, &entry.Outcome)); err != nil {
		return err
	}
	*d = entry
	return nil
}

// Statuses is what to read saved statuses into. A plain []Status, as Tenants returns, can be saved,
// but encoding/json can't fill an interface. Either can be assigned to the other.
type Statuses []Status

// UnmarshalJSON reads a []Status that json.Marshal wrote.
func (s *Statuses) UnmarshalJSON(text []byte) error {
	var saved []savedCase
	if err := json.Unmarshal(text, &saved); err != nil {
		return err
	}
	if saved == nil {
		*s = nil
		return nil
	}
	statuses := make(Statuses, len(saved))
	for id := range saved {
		if err := restore(saved[id], &statuses[id]); err != nil {
			return fmt.Errorf("tenant %d: %w", id, err)
		}
	}
	*s = statuses
	return nil
}
