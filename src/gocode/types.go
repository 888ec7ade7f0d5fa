package gocode

import (
	"go/types"
	"slices"
)

// TypeIDs numbers types, so that those that are identical in every build have the same number.
type TypeIDs struct {
	code *Package
	seen []spelledType
}

// An alias may stand for another type in another build.
type spelledType struct {
	types.Type
	aliases []*types.TypeName // in the order of walkType, with nil for each part that isn't one
	// withoutTests is the type once the tests are left out, or nil if that can't matter.
	withoutTests types.Type
}

func (p *Package) NewTypeIDs() *TypeIDs { return &TypeIDs{code: p} }

func (ids *TypeIDs) Of(variable *types.Var) int {
	t := variable.Type()
	spelled := spelledType{Type: t}
	if twin := ids.code.twins[variable]; twin != nil {
		spelled.withoutTests = twin.Type()
	}
	if ids.code.hasOtherBuilds {
		spelled.aliases = aliasesIn(t)
	}
	id := slices.IndexFunc(ids.seen, func(other spelledType) bool {
		return types.Identical(t, other.Type) && slices.Equal(spelled.aliases, other.aliases) &&
			(spelled.withoutTests == nil || other.withoutTests == nil ||
				types.Identical(spelled.withoutTests, other.withoutTests))
	})
	if id < 0 {
		id = len(ids.seen)
		ids.seen = append(ids.seen, spelled)
	} else if ids.seen[id].withoutTests == nil {
		ids.seen[id].withoutTests = spelled.withoutTests
	}
	return id
}

func aliasesIn(t types.Type) (aliases []*types.TypeName) {
	walkType(t, func(part types.Type) {
		if alias, isAlias := part.(*types.Alias); !isAlias {
			aliases = append(aliases, nil)
		} else if alias.Obj().Pkg() != nil { // `any` is the same everywhere.
			aliases = append(aliases, alias.Obj())
		}
	})
	return aliases
}

// walkType visits t and the types that it's written with. It doesn't look inside a named type.
func walkType(t types.Type, visit func(types.Type)) {
	visit(t)
	switch t := t.(type) {
	case *types.Alias:
		walkType(t.Rhs(), visit)
		for i := range t.TypeArgs().Len() {
			walkType(t.TypeArgs().At(i), visit)
		}
	case *types.Map:
		walkType(t.Key(), visit)
		walkType(t.Elem(), visit)
	case interface{ Elem() types.Type }: // a pointer, slice, array or channel
		walkType(t.Elem(), visit)
	case *types.Signature:
		walkType(t.Params(), visit)
		walkType(t.Results(), visit)
	case *types.Tuple:
		for i := range t.Len() {
			walkType(t.At(i).Type(), visit)
		}
	case *types.Struct:
		for i := range t.NumFields() {
			walkType(t.Field(i).Type(), visit)
		}
	case *types.Interface:
		for i := range t.NumExplicitMethods() {
			walkType(t.ExplicitMethod(i).Type(), visit)
		}
		for i := range t.NumEmbeddeds() {
			walkType(t.EmbeddedType(i), visit)
		}
	case *types.Named:
		for i := range t.TypeArgs().Len() {
			walkType(t.TypeArgs().At(i), visit)
		}
	}
}

// pointee returns what t points to, or else t, and never an alias.
func pointee(t types.Type) types.Type {
	if pointer, isPointer := types.Unalias(t).(*types.Pointer); isPointer {
		t = pointer.Elem()
	}
	return types.Unalias(t)
}

// nameOf returns nil for a type that has no declaration.
func nameOf(t types.Type) *types.TypeName {
	if declared, isDeclared := t.(interface{ Obj() *types.TypeName }); isDeclared {
		return declared.Obj()
	}
	return nil
}

func hasTypeParameter(t types.Type) (isFound bool) {
	walkType(t, func(part types.Type) {
		_, isParameter := part.(*types.TypeParam)
		isFound = isFound || isParameter
	})
	return isFound
}
