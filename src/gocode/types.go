package gocode

import "go/types"

// walkType visits t and the types that it's written with. It doesn't look inside a named type.
func walkType(t types.Type, visit func(types.Type)) {
	visit(t)
	switch t := t.(type) {
	case *types.Alias:
		walkType(t.Rhs(), visit)
		for i := range t.TypeArgs().Len() {
			walkType(t.TypeArgs().At(i), visit)
		}
	case *types.Map:
		walkType(t.Key(), visit)
		walkType(t.Elem(), visit)
	case interface{ Elem() types.Type }: // a pointer, slice, array or channel
		walkType(t.Elem(), visit)
	case *types.Signature:
		walkType(t.Params(), visit)
		walkType(t.Results(), visit)
	case *types.Tuple:
		for i := range t.Len() {
			walkType(t.At(i).Type(), visit)
		}
	case *types.Struct:
		for i := range t.NumFields() {
			walkType(t.Field(i).Type(), visit)
		}
	case *types.Interface:
		for i := range t.NumExplicitMethods() {
			walkType(t.ExplicitMethod(i).Type(), visit)
		}
		for i := range t.NumEmbeddeds() {
			walkType(t.EmbeddedType(i), visit)
		}
	case *types.Named:
		for i := range t.TypeArgs().Len() {
			walkType(t.TypeArgs().At(i), visit)
		}
	}
}

func isPointer(t types.Type) bool {
	_, is := t.Underlying().(*types.Pointer)
	return is
}

// pointee returns what t points to, or else t, and never an alias.
func pointee(t types.Type) types.Type {
	if pointer, isPointer := types.Unalias(t).(*types.Pointer); isPointer {
		t = pointer.Elem()
	}
	return types.Unalias(t)
}

func embeds(t types.Type) bool {
	if record, isStruct := t.Underlying().(*types.Struct); isStruct {
		for i := range record.NumFields() {
			if record.Field(i).Embedded() {
				return true
			}
		}
	}
	return false
}

// nameOf returns nil for a type that has no declaration.
func nameOf(t types.Type) *types.TypeName {
	if declared, isDeclared := t.(interface{ Obj() *types.TypeName }); isDeclared {
		return declared.Obj()
	}
	return nil
}

func hasTypeParameter(t types.Type) (isFound bool) {
	walkType(t, func(part types.Type) {
		_, isParameter := part.(*types.TypeParam)
		isFound = isFound || isParameter
	})
	return isFound
}
