"""Writes and reads GeoJSON for the scripts in this folder."""
import json


def feature(ring, **members):
    """`ring` is a list of corners, which is closed here."""
    return {"type": "Feature", **members, "geometry": {"type": "Polygon", "coordinates": [ring + ring[:1]]}}


def write_layer(path, features):
    with open(path, "w") as file:
        file.write(json.dumps({"type": "FeatureCollection", "features": features}))


def read_layer(path):
    with open(path) as file:
        return json.load(file)["features"]
