// What the browser keeps between visits.
import json { Json }
import storage
import ./rules/copying { Hearing }
import ./rules/morse { Letter }
import ./rules/own_words { OwnWords }
import ./rules/progress { Mode, Progress }
import ./rules/sending { Review }
import ./rules/timing { Speed }
import ./rules/word_copying { WordCopy }
import ./speaker { Pitch, Voice, Volume }

pub data Settings is Json { speed: Speed = 8, voice: Voice = Voice {} }

live progress_slot = storage.slot("progress", Progress())
live settings_slot = storage.slot("settings", Settings {})

// Her list has a slot of its own, so that it outlasts her progress and can't disturb it.
live own_words_slot = storage.slot("own_words", OwnWords())

pub live learned = @progress_slot.value
pub live ear = @learned.ear
pub live hand = @learned.hand
pub live is_unreadable = @progress_slot.is_unreadable
pub live settings = @settings_slot.value
pub live own = @own_words_slot.value
pub live is_own_unreadable = @own_words_slot.is_unreadable

pub fn record_copy(hearings: [Hearing]) { @progress_slot.change(it => it.record_copy(hearings)) }

pub fn record_words(copies: [WordCopy]) { @progress_slot.change(it => it.record_words(copies)) }

pub fn record_sending(review: Review, earlier: [Review]) {
  @progress_slot.change(it => it.record_sending(review, earlier))
}

pub fn erase_progress() { @progress_slot.set(Progress()) }

pub fn choose_mode(mode: Mode) { @progress_slot.change(it => it.choose(mode)) }

pub fn add_own_word(entry: [Letter]) { @own_words_slot.change(it => it.add(entry)) }

pub fn remove_own_word(entry: [Letter]) { @own_words_slot.change(it => it.remove(entry)) }

pub fn set_speed(speed: Speed) { @settings_slot.change(it => it.speed = speed) }

pub fn set_pitch(pitch: Pitch) { @settings_slot.change(it => it.voice.pitch = pitch) }

pub fn set_volume(volume: Volume) { @settings_slot.change(it => it.voice.volume = volume) }
