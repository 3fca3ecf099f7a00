// Checks the failures that failures.stet passes on to Go.
package main

import (
	"errors"
	"log"

	. "stet/failures"
)

func expect[T comparable](err error, wanted T) {
	var got T
	if !errors.As(err, &got) || got != wanted {
		log.Fatalf("got %#v, and wanted %#v", err, wanted)
	}
}

func main() {
	_, err := MakePool([]Int{1, 2}, []Int{1, 2, 3})
	expect(err, WrongSize{List: "y", Size: 3, Expected: 2})
	_, err = FateOf(2)
	expect(err, NoSuchPosition{Position: 2, Size: 2})
	_, err = Relink([]Int{0, 7}, -1)
	expect(err, BadLink{Index: 1, Value: 7})
	_, err = Relink([]Int{0, 7}, 1)
	expect(err, LostIsPosition{Lost: 1})
}
