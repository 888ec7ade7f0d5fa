// The Go side of golang.stet. stet adds its types and a main function to this package.
package main

import (
	"go/ast"
	"go/token"
	"go/types"

	"bundler/src/gocode"
)

func Classify(word string) Word {
	return Word{
		IsName:     token.IsIdentifier(word),
		IsBuiltIn:  types.Universe.Lookup(word) != nil,
		IsExported: token.IsExported(word),
	}
}

func ImportPaths(sources []Source) ([]string, error) {
	code, err := gocode.Parse(toGoSources(sources))
	if err != nil {
		return nil, InvalidPackage{err.Error()}
	}
	return code.ImportPaths(), nil
}

func Inspect(sources []Source, libraries []Library) (Package, error) {
	readings, err := gocode.Read(toGoSources(sources), exportData(libraries))
	if err != nil {
		return Package{}, InvalidPackage{err.Error()}
	}
	return describe(readings), nil
}

func CompilesWithoutTests(sources []Source, libraries []Library) bool {
	return gocode.CompilesWithoutTests(toGoSources(sources), exportData(libraries))
}

func Tidy(revised, originals []Source, libraries []Library) (tidied []Source, _ error) {
	sources, err := gocode.Tidy(toGoSources(revised), toGoSources(originals), exportData(libraries))
	if changed, isChanged := err.(gocode.ChangedBuilds); isChanged {
		return nil, ChangedBuilds(changed)
	}
	if err != nil {
		return nil, InvalidPackage{err.Error()}
	}
	for _, source := range sources {
		tidied = append(tidied, Source(source))
	}
	return tidied, nil
}

func toGoSources(sources []Source) (converted []gocode.Source) {
	for _, source := range sources {
		converted = append(converted, gocode.Source(source))
	}
	return converted
}

func exportData(libraries []Library) gocode.ExportData {
	byPath := gocode.ExportData{}
	for _, library := range libraries {
		byPath[library.Path] = library.ExportData
	}
	return byPath
}

var effects = map[gocode.Effect]Effect{
	gocode.Inert: EffectInert,
	gocode.Reads: EffectReads,
	gocode.Acts:  EffectActs,
}

// describer copies what gocode knows into the records that golang.stet declares.
type describer struct {
	Package
	code        *gocode.Package
	usage       *gocode.Usage
	readings    *gocode.Readings
	functionIDs map[*types.Func]int
	variableIDs map[*types.Var]int
}

func describe(readings *gocode.Readings) Package {
	code := readings.WithTests.Code
	d := describer{
		code:        code,
		usage:       readings.WithTests.Usage,
		readings:    readings,
		functionIDs: map[*types.Func]int{},
		variableIDs: map[*types.Var]int{},
	}
	for _, file := range code.Files {
		d.Files = append(d.Files, File{Source(file.Source), file.BuildConditions})
	}
	for _, function := range d.usage.Functions {
		d.addFunction(function)
	}
	for _, call := range d.usage.Calls {
		d.addCall(call)
	}
	d.Names = code.Names()
	return d.Package
}

func (d *describer) addFunction(function *gocode.Function) {
	id := len(d.Functions)
	d.functionIDs[function.Object] = id
	list := function.Syntax.Type.Params
	described := Function{
		Name:          function.Name(),
		File:          function.File,
		Start:         d.code.Offset(function.Start()),
		IsExported:    d.code.Exports(function),
		ParameterList: d.span(list.Opening+1, list.Closing),
		Names:         function.Names(),
	}
	if body := function.Syntax.Body; body != nil {
		offset := d.code.Offset(body.Lbrace + 1)
		described.BodyStart = &offset
	}
	if pin := Pin(d.readings.PinOf(function)); pin != Pin(gocode.Unpinned) {
		described.Pin = &pin
	}
	for position, parameter := range function.Parameters() {
		variable := d.variableID(parameter.Object, id)
		d.Variables[variable].Position = &position
		described.Parameters = append(described.Parameters, Parameter{
			Variable: variable,
			NameSpan: d.span(parameter.Name.Pos(), parameter.Name.End()),
			TypeSpan: d.span(parameter.Type.Pos(), parameter.Type.End()),
		})
		if obstacle := Obstacle(d.readings.ObstacleOf(parameter)); obstacle != Obstacle(gocode.NoObstacle) {
			described.Parameters[position].Obstacle = &obstacle
		}
	}
	d.Functions = append(d.Functions, described)
}

func (d *describer) addCall(call gocode.Call) {
	syntax := call.Syntax
	described := Call{
		File:         call.File,
		Callee:       d.functionIDs[call.Callee],
		ArgumentList: d.span(syntax.Lparen+1, syntax.Rparen),
	}
	for i, expression := range syntax.Args {
		argument := Argument{
			Span:   d.span(expression.Pos(), expression.End()),
			Effect: effects[d.readings.Effect(expression)],
		}
		if i == len(syntax.Args)-1 && syntax.Ellipsis.IsValid() {
			argument.Span = d.span(expression.Pos(), syntax.Ellipsis+token.Pos(len("...")))
		} else if local := d.code.Local(ast.Unparen(expression)); local != nil && call.Caller != nil {
			variable := d.variableID(local, d.functionIDs[call.Caller])
			argument.Variable = &variable
		}
		described.Arguments = append(described.Arguments, argument)
	}
	d.Calls = append(d.Calls, described)
}

func (d *describer) variableID(object *types.Var, function int) int {
	if id, isKnown := d.variableIDs[object]; isKnown {
		return id
	}
	described := Variable{
		Name:      object.Name(),
		Function:  function,
		TypeID:    d.readings.TypeID(object),
		MayChange: d.readings.MayChange(object),
	}
	if place, exists := d.usage.ReadableAt[object]; exists {
		offset := d.code.Offset(place)
		described.ReadableAt = &offset
	}
	for _, use := range d.usage.Uses[object] {
		described.Uses = append(described.Uses, d.span(use.Pos(), use.End()))
	}
	d.variableIDs[object] = len(d.Variables)
	d.Variables = append(d.Variables, described)
	return d.variableIDs[object]
}

func (d *describer) span(start, end token.Pos) Span {
	return Span{d.code.Offset(start), d.code.Offset(end)}
}
