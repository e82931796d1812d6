// Package sample makes up maps for the demo and the tests.
package sample

import (
	"math/rand/v2"
	"slices"
)

// Width is about how wide each district is.
const Width = 1 << 20

type Point struct{ X, Y int32 }

// A Map holds outlines in the layout that borders.Thin takes.
type Map struct {
	Xs, Ys []int32
	Starts []int
}

func (m *Map) Add(outline []Point) {
	m.Starts = append(m.Starts, len(m.Xs))
	for _, p := range outline {
		m.Xs, m.Ys = append(m.Xs, p.X), append(m.Ys, p.Y)
	}
}

func (m Map) Clone() Map {
	return Map{slices.Clone(m.Xs), slices.Clone(m.Ys), slices.Clone(m.Starts)}
}

func (m Map) Outline(k int) []Point {
	end := len(m.Xs)
	if k+1 < len(m.Starts) {
		end = m.Starts[k+1]
	}
	var outline []Point
	for i := m.Starts[k]; i < end; i++ {
		outline = append(outline, Point{m.Xs[i], m.Ys[i]})
	}
	return outline
}

// Districts returns a crooked grid of size by size districts, whose borders each have 2^detail edges.
func Districts(size, detail int) Map {
	var m Map
	for row := range size {
		for column := range size {
			a, b := corner(column, row), corner(column+1, row)
			d, c := corner(column, row+1), corner(column+1, row+1)
			// Each border is drawn rightward or downward, so both its districts get the same one.
			back := slices.Concat(between(a, d, detail), []Point{d}, between(d, c, detail))
			slices.Reverse(back)
			forth := slices.Concat(between(a, b, detail), []Point{b}, between(b, c, detail))
			m.Add(slices.Concat([]Point{a}, forth, []Point{c}, back))
		}
	}
	return m
}

func corner(column, row int) Point {
	return nudged(Point{int32(column * Width), int32(row * Width)}, Width/5)
}

// between returns the points of a crooked border, apart from its ends.
func between(a, b Point, detail int) []Point {
	if detail == 0 {
		return nil
	}
	dx, dy := b.X-a.X, b.Y-a.Y
	middle := nudged(Point{a.X + dx/2, a.Y + dy/2}, max(dx, -dx, dy, -dy)/6)
	return slices.Concat(between(a, middle, detail-1), []Point{middle}, between(middle, b, detail-1))
}

// nudged moves p by up to reach each way, and always moves the same point in the same way.
func nudged(p Point, reach int32) Point {
	random := rand.New(rand.NewPCG(uint64(p.X), uint64(p.Y)))
	return Point{p.X + random.Int32N(2*reach+1) - reach, p.Y + random.Int32N(2*reach+1) - reach}
}
