"""Reads the program's PNG files with Python's own zlib."""
import struct
import zlib


def read_png(path):
    """Checks the file, and returns its rows as bytes. A row that repeats is the same object."""
    file = path.read_bytes()
    assert file[:8] == b"\x89PNG\r\n\x1a\n"
    chunks, at = [], 8
    while at < len(file):
        end = at + 8 + int.from_bytes(file[at : at + 4], "big")
        assert zlib.crc32(file[at + 4 : end]) == int.from_bytes(file[end : end + 4], "big")
        chunks.append((file[at + 4 : at + 8], file[at + 8 : end]))
        at = end + 4

    assert at == len(file) and chunks[0][0] == b"IHDR"
    assert chunks[1] == (b"sRGB", b"\x01") and chunks[-1] == (b"IEND", b"")
    assert {kind for kind, _ in chunks[2:-1]} == {b"IDAT"}
    width, height, *pixel_format = struct.unpack(">IIBBBBB", chunks[0][1])
    assert width > 0 and height > 0 and pixel_format == [8, 2, 0, 0, 0]

    # zlib checks the codes, the distances and the checksum. Nothing may follow the stream.
    inflater = zlib.decompressobj(wbits=0)
    data = inflater.decompress(b"".join(body for _, body in chunks[2:-1]))
    stride = 1 + 3 * width
    assert inflater.eof and inflater.unused_data == b"" and len(data) == height * stride

    # A row may hold its differences from the one above. Large integers add all of its bytes at once.
    low_bits = int.from_bytes(b"\x7f" * (3 * width), "big")
    same_as_above = b"\x02" + bytes(3 * width)
    rows, above = [], 0
    for start in range(0, len(data), stride):
        if rows and data[start : start + stride] == same_as_above:
            rows.append(rows[-1])
            continue
        assert data[start] in (0, 2)
        row = int.from_bytes(data[start + 1 : start + stride], "big")
        if data[start] == 2:
            row = ((row & low_bits) + (above & low_bits)) ^ ((row ^ above) & ~low_bits)
        rows.append(row.to_bytes(3 * width, "big"))
        above = row
    return rows
