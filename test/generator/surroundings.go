// What real packages have around their functions, and go/types doesn't check.
package main

import (
	"fmt"
	"strings"
)

// A directive is about the next declaration, whatever comments and blank lines come between.
func drawDirective() string {
	if !oneIn(6) {
		return ""
	}
	return pick("", "// note\n", "// note\n\n") +
		pick("//go:noinline", "//go:noinline", "//go:norace", "//go:generate true") +
		pick("\n", "\n\n", "\n\n// note\n", "\n/* note */\n\n")
}

// Each library has a type, and a declaration of $ that needs the import though it doesn't name it.
var libraries = []struct{ path, kind, declaration string }{
	{"embed", "FS", "//go:embed go.mod\nvar $ string"},
	{"embed", "FS", "var (\n//go:embed go.mod\n$ []byte\n)"},
	{"unsafe", "Pointer", "//go:linkname $ runtime.nanotime\nfunc $() int64"},
	{"time", "Duration", ""},
}

// addImporters adds a chain whose files name an import only in a parameter's type.
func addImporters(id int) {
	library := pick(libraries...)
	for i := range 3 {
		name := fmt.Sprintf("import%d_%d", id, i)
		body := fmt.Sprintf("import%d_%d(v, n)", id, i+1)
		if i == 2 {
			body = "println(n)"
		}
		alias := pick("", "lib ", ". ")
		kind := map[string]string{"": library.path + ".", "lib ": "lib."}[alias] + library.kind
		text := fmt.Sprintf(pick("import %s%q", "import (%s%q)", "import (_ \"fmt\"; %s%q)"), alias, library.path)
		text += "\n\n" + variable{name: name + "_data"}.fillIn(pick(library.declaration, ""))
		addFile(name+".go", fmt.Sprintf("%s\n\nfunc %s(v %s, n int) { %s }\n", text, name, kind, body))
	}
}

// These callers reach a function by its symbol, so they'd still build if its signature changed.
var linkedCallers, testCallers, assembly, header strings.Builder

func addSymbolCaller(f function) {
	proxy := function{name: "bySymbol" + f.name[1:], parameters: f.parameters, isVariadic: f.isVariadic}
	declared, _, _ := f.parameterLists()
	caller := fmt.Sprintf("func %s(%s) int\nfunc init() { %s }\n\n",
		proxy.name, strings.Join(declared, ", "), call(proxy, nil, nil))
	link := fmt.Sprintf("//go:linkname %s random.%s\n", proxy.name, f.name)
	jump := "JMP ·" + f.name + "(SB)"
	switch random.Intn(4) {
	case 0:
		linkedCallers.WriteString(link + caller)
		return
	case 1:
		testCallers.WriteString(link + caller)
		return
	case 2:
		fmt.Fprintf(&header, "#define TO_%s %s\n", proxy.name, jump)
		jump = "TO_" + proxy.name
	}
	linkedCallers.WriteString(caller)
	fmt.Fprintf(&assembly, "TEXT ·%s(SB),NOSPLIT,$0\n\t%s\n", proxy.name, jump)
}

func addFilesOfSymbolCallers() {
	imports := "import (\"fmt\"; _ \"unsafe\")\nvar _ fmt.Stringer\n\n"
	addFile("by_symbol.go", imports+linkedCallers.String())
	// The test has the prelude's types too, with the same layouts.
	wholeFiles["by_symbol_test.go"] = "package random_test\nimport _ \"random\"\n" + imports + prelude + testCallers.String()
	wholeFiles["by_symbol.s"] = "#include \"textflag.h\"\n#include \"by_symbol.h\"\n" + assembly.String()
	wholeFiles["by_symbol.h"] = header.String()
}
