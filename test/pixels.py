"""Reads the pixels of a screenshot."""
import struct
import zlib

# WCAG's least contrast for text.
LEAST_CONTRAST = 4.5


def read_png(data):
    """Gives the rows of an 8-bit RGB or RGBA picture, and the bytes in a pixel."""
    width, height, _, color_type = struct.unpack(">IIBB", data[16:26])
    size = {2: 3, 6: 4}[color_type]
    packed, at = b"", 8
    while at < len(data):
        length, kind = struct.unpack(">I4s", data[at : at + 8])
        if kind == b"IDAT":
            packed += data[at + 8 : at + 8 + length]
        at += length + 12

    raw, stride = zlib.decompress(packed), width * size + 1
    rows, above = [], bytes(width * size)
    for y in range(height):
        method, row = raw[y * stride], bytearray(raw[y * stride + 1 : (y + 1) * stride])
        for i in range(len(row)):
            left, corner = (row[i - size], above[i - size]) if i >= size else (0, 0)
            row[i] = (row[i] + predict(method, left, above[i], corner)) % 256
        rows.append(row)
        above = row
    return rows, size


def predict(method, left, up, corner):
    if method == 4:
        return min(left, up, corner, key=lambda near: abs(left + up - corner - near))
    return (0, left, up, (left + up) // 2)[method]


def luminance(pixel):
    shares = (channel / 255 for channel in pixel)
    r, g, b = (s / 12.92 if s <= 0.04045 else ((s + 0.055) / 1.055) ** 2.4 for s in shares)
    return 0.2126 * r + 0.7152 * g + 0.0722 * b
