package gocode

// A file's name and its constraints say which builds have it.

import (
	"fmt"
	"go/ast"
	"go/build"
	"go/build/constraint"
	"io"
	"slices"
	"strings"
)

func isBuiltOn(system, processor string, source Source) (bool, error) {
	context := build.Default
	context.GOOS, context.GOARCH, context.CgoEnabled = system, processor, false
	context.OpenFile = func(string) (io.ReadCloser, error) {
		return io.NopCloser(strings.NewReader(source.Text)), nil
	}
	isBuilt, err := context.MatchFile("", source.Name)
	if err != nil {
		return false, fmt.Errorf("%s: %w", source.Name, err)
	}
	return isBuilt, nil
}

// The condition of a test's file, which no tag can be mistaken for.
const inTests = "go test"

// nameConditions takes a file that's built on this machine.
func nameConditions(source Source) (conditions []string) {
	// Only a name that doesn't ask for a system or a processor matches one that doesn't exist.
	system, processor, nameOnly := build.Default.GOOS, build.Default.GOARCH, Source{source.Name, "package p"}
	if isBuilt, _ := isBuiltOn("none", processor, nameOnly); !isBuilt {
		conditions = append(conditions, system)
	}
	if isBuilt, _ := isBuiltOn(system, "none", nameOnly); !isBuilt {
		conditions = append(conditions, processor)
	}
	if isTest(source) {
		conditions = append(conditions, inTests)
	}
	return conditions
}

// buildConditions takes a file that's built on this machine.
func buildConditions(source Source, syntax *ast.File) []string {
	conditions := nameConditions(source)
	var oldStyle []string
	for _, group := range syntax.Comments {
		if group.Pos() > syntax.Package {
			break
		}
		for _, comment := range group.List {
			if constraint.IsGoBuild(comment.Text) && beginsLine(source.Text, int(comment.Pos()-syntax.FileStart)) {
				expression, err := constraint.Parse(comment.Text)
				if err != nil {
					panic("go/build accepted " + comment.Text)
				}
				return append(conditions, conjuncts(expression)...)
			}
			if constraint.IsPlusBuild(comment.Text) {
				// Go may or may not heed it, so this is a condition that no other file shares.
				oldStyle = []string{"+build in " + source.Name}
			}
		}
	}
	return append(conditions, oldStyle...)
}

func beginsLine(text string, offset int) bool {
	before := strings.TrimPrefix(text[:offset], "\uFEFF")
	return strings.TrimSpace(before[strings.LastIndexByte(before, '\n')+1:]) == ""
}

// conjuncts splits an expression at each && that isn't inside a || or a !.
func conjuncts(expression constraint.Expr) []string {
	if both, isAnd := expression.(*constraint.AndExpr); isAnd {
		return append(conjuncts(both.X), conjuncts(both.Y)...)
	}
	return []string{expression.String()}
}

// inSameBuilds takes two texts of a file, of which the first is built on this machine.
func inSameBuilds(before, after Source) bool {
	conditions := func(source Source) []string {
		all := nameConditions(source)
		for _, line := range heededLines(source) {
			if expression, err := constraint.Parse(line); err == nil { // Go skips the others.
				all = append(all, conjuncts(expression)...)
			}
		}
		slices.Sort(all)
		return slices.Compact(all)
	}
	return slices.Equal(conditions(before), conditions(after))
}

// withSameVersion drops the //go:build line that go/format adds above // +build lines, if it names
// a version of Go. The file would be compiled as that version, whose loops may share their variables.
func withSameVersion(original, formatted Source) Source {
	for _, line := range heededLines(formatted) {
		expression, err := constraint.Parse(line)
		if err == nil && constraint.IsGoBuild(line) && constraint.GoVersion(expression) != "" &&
			!slices.ContainsFunc(heededLines(original), constraint.IsGoBuild) {
			formatted.Text = strings.Replace(formatted.Text, line+"\n", "", 1)
		}
	}
	return formatted
}

// heededLines returns the constraints that Go heeds, which depends on what's around them. So it asks
// go/build whether the file would be left out if the line were false. Of a file that's left out
// already, it returns them all.
func heededLines(source Source) (heeded []string) {
	lines := strings.Split(strings.TrimPrefix(source.Text, "\uFEFF"), "\n")
	for i, written := range lines {
		line := strings.TrimSpace(written)
		switch {
		case constraint.IsGoBuild(line):
			lines[i] = "//go:build never"
		case constraint.IsPlusBuild(line):
			lines[i] = "// +build never"
		default:
			continue
		}
		trial := Source{source.Name, strings.Join(lines, "\n")}
		if isBuilt, _ := isBuiltOn(build.Default.GOOS, build.Default.GOARCH, trial); !isBuilt {
			heeded = append(heeded, line)
		}
		lines[i] = written
	}
	return heeded
}

// isBuiltWith reports whether f is sure to be in every build that other is in.
func (f File) isBuiltWith(other File) bool {
	return !slices.ContainsFunc(f.BuildConditions, func(condition string) bool {
		return !slices.Contains(other.BuildConditions, condition)
	})
}

// isConstrained reports whether the platform or a tag decides if the file is built.
func (f File) isConstrained() bool {
	return slices.ContainsFunc(f.BuildConditions, func(condition string) bool { return condition != inTests })
}
