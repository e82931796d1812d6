// Thins neighboring polygons without opening gaps between them.
