// Demo thins a made-up map for three zoom levels, and prints them beside the original as an SVG.
// Below those it draws the same zooms from the map's ranks, with each district served on its own.
package main

import (
	"bufio"
	"fmt"
	"io"
	"log"
	"os"

	"borders"
	"borders/internal/sample"
)

const (
	districtsAcross = 4
	panelsAcross    = 4
	panelWidth      = 500 // in pixels
	unitsPerPixel   = float64((districtsAcross+1)*sample.Width) / panelWidth
)

func main() {
	original := sample.Districts(districtsAcross, 8)
	out := bufio.NewWriter(os.Stdout)
	fmt.Fprintf(out, `<svg xmlns="http://www.w3.org/2000/svg" width="%d" height="%d">`,
		panelsAcross*panelWidth, 2*panelWidth)
	draw(out, 0, original, "original")

	tolerances := []uint32{400_000, 80_000, 20_000}
	for i, tolerance := range tolerances {
		// Thin works in place, so a server gives it a copy of what it stores.
		m := original.Clone()
		n, err := borders.Thin(m.Xs, m.Ys, m.Starts, tolerance)
		if err != nil {
			log.Fatal(err)
		}
		m.Xs, m.Ys = m.Xs[:n], m.Ys[:n]
		draw(out, i+1, m, fmt.Sprint("tolerance ", tolerance))
	}

	// A server does this once, and stores the ranks with the map.
	ranks, err := borders.Rank(original.Xs, original.Ys, original.Starts, tolerances)
	if err != nil {
		log.Fatal(err)
	}
	for zoom := range tolerances {
		var served sample.Map
		for district := range original.Starts {
			served.Add(serve(original, ranks, district, zoom))
		}
		draw(out, panelsAcross+zoom+1, served, fmt.Sprint("zoom ", zoom, ", a district at a time"))
	}

	fmt.Fprintln(out, "</svg>")
	if err := out.Flush(); err != nil {
		log.Fatal(err)
	}
}

// serve answers a request for one district. It copies the points, but only reads their ranks.
func serve(stored sample.Map, ranks []uint8, district, zoom int) []sample.Point {
	var m sample.Map
	m.Add(stored.Outline(district))
	start := stored.Starts[district]
	n, err := borders.Extract(m.Xs, m.Ys, m.Starts, ranks[start:start+len(m.Xs)], zoom)
	if err != nil {
		log.Fatal(err)
	}
	m.Xs, m.Ys = m.Xs[:n], m.Ys[:n]
	return m.Outline(0)
}

// draw uses translucent fills and no strokes, so that a gap or an overlap would show.
func draw(out io.Writer, panel int, m sample.Map, title string) {
	fmt.Fprintf(out, `<g transform="translate(%d %d)">`,
		panel%panelsAcross*panelWidth, panel/panelsAcross*panelWidth)
	fmt.Fprintf(out, `<text x="50" y="18" font-family="sans-serif">%s: %d points</text>`, title, len(m.Xs))
	for k := range m.Starts {
		fmt.Fprintf(out, `<polygon fill="hsl(%d,55%%,45%%)" fill-opacity="0.7" points="`, k*137%360)
		for _, p := range m.Outline(k) {
			fmt.Fprintf(out, "%.2f,%.2f ", pixels(p.X), pixels(p.Y))
		}
		fmt.Fprintln(out, `"/>`)
	}
	fmt.Fprintln(out, "</g>")
}

func pixels(coordinate int32) float64 {
	return float64(coordinate+sample.Width/2) / unitsPerPixel
}
