# borders

A library for Go, written in Stet, that thins neighboring polygons without opening gaps between them.
