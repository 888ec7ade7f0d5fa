package gocode

import (
	"go/types"
	"slices"
)

// TypeIDs numbers types, so that identical ones have the same number.
type TypeIDs struct{ seen []types.Type }

func (ids *TypeIDs) Of(t types.Type) int {
	id := slices.IndexFunc(ids.seen, func(other types.Type) bool { return types.Identical(t, other) })
	if id < 0 {
		id = len(ids.seen)
		ids.seen = append(ids.seen, t)
	}
	return id
}

// walkType visits t and the types that it's written with. It doesn't look inside a named type.
func walkType(t types.Type, visit func(types.Type)) {
	t = types.Unalias(t)
	visit(t)
	switch t := t.(type) {
	case *types.Map:
		walkType(t.Key(), visit)
		walkType(t.Elem(), visit)
	case interface{ Elem() types.Type }: // a pointer, slice, array or channel
		walkType(t.Elem(), visit)
	case *types.Signature:
		walkType(t.Params(), visit)
		walkType(t.Results(), visit)
	case *types.Tuple:
		for i := range t.Len() {
			walkType(t.At(i).Type(), visit)
		}
	case *types.Struct:
		for i := range t.NumFields() {
			walkType(t.Field(i).Type(), visit)
		}
	case *types.Interface:
		for i := range t.NumExplicitMethods() {
			walkType(t.ExplicitMethod(i).Type(), visit)
		}
		for i := range t.NumEmbeddeds() {
			walkType(t.EmbeddedType(i), visit)
		}
	case *types.Named:
		for i := range t.TypeArgs().Len() {
			walkType(t.TypeArgs().At(i), visit)
		}
	}
}

func hasTypeParameter(t types.Type) (isFound bool) {
	walkType(t, func(part types.Type) {
		_, isParameter := part.(*types.TypeParam)
		isFound = isFound || isParameter
	})
	return isFound
}
